#!/bin/sh
# Checks the README's examples. The first is a whole program, so it's run in a project of its own.
set -eu
package=$PWD
project=$(mktemp -d)
trap 'rm -rf "$project"' EXIT
cd "$project"
stet new . tool empty >/dev/null
stet add "$package" local/chained >/dev/null 2>&1

example() {
  awk -v wanted="$1" '/^```/ { inside = /stet$/ && ++count == wanted; next } inside' "$package/README.md"
}

example 1 >src/main.stet
test "$(stet run src/main.stet)" = 2800

# The package's proofs mustn't become a user's job. So it's also proved and run with a handler that's
# recursive, and runs a block of its own.
example 1 |
  sed 's/edit reply, handle)/edit reply, (edit frame) => nested(edit frame, Env.args().size))/' >src/main.stet
grep -q 'nested(edit frame' src/main.stet
cat >>src/main.stet <<'END'

fn nested(edit frame: Frame, depth: Int) fails Failure {
  if depth > 0 { nested(edit frame, depth - 1) }
  var inner = Receiver(shop), block = Chain(shop).pack(), reply = List<u8>()
  inner.run(edit block, edit reply, handle) catch refusal { panic("{refusal}") }
  if (rejected_tip() catch _ { 0 }) != 20_000 { panic("a failed call should give its tip") }
  handle(edit frame)
}

fn rejected_tip() -> u32 {
  var chain = Chain(shop), receiver = Receiver(shop)
  priced = chain.call(price, [:u64(17), :u32(20_000)])
  var block = chain.pack(), reply = List<u8>()
  receiver.run(edit block, edit reply, handle)
  chain.read_reply(reply).argument(priced, tip)
}
END

stet prove
test "$(stet run src/main.stet)" = 2800

# The other examples are pieces of the demo, which has its own test, or of a test.
expect_example_in() {
  piece=$(example "$1")
  case $(cat "$package/$2"; sed 's/^  //' "$package/$2") in
    *"${piece:?}"*) ;;
    *) echo "the README's example $1 isn't in $2" >&2; exit 1 ;;
  esac
}

expect_example_in 2 demo/main.stet
expect_example_in 3 demo/main.stet
expect_example_in 4 tests/deadlines.tests
