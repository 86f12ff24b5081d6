# Notes

## Open questions
None.

## Rules that must always hold
1. A call runs only after all its inputs exist and the calls that it waits for have succeeded, and never more than once.
2. A failure skips exactly the calls that depend on it, directly or through others. Every other call still runs, unless it's not needed.
3. A wire only ever joins two fields of the same type.
4. Sharing bytes never gives a different answer from making the calls separately, whoever laid out the block.
5. Only the results that I asked for come back, with no exception, even as a failed call's argument.
6. A bad block is refused before any of its calls runs, and no bytes can crash the side that reads them.
7. What a reply tells me, even that nothing ran, is about the block that my chain packs, and never a different one.
8. A Call never stands for a call that was recorded differently, or after different calls.
9. The true reply to my unchanged chain is always accepted.
10. A recovery call runs exactly when a call that it watches failed or was skipped, and every call that it depends on succeeded.
11. Any argument that I read from a reply is exactly what the failed call's handler was given.
12. No call runs from a block that was damaged on its way, and nothing is read from a damaged reply.
13. An intact block's calls end by README.md's four rules, and its true reply is always accepted.
14. A block that has run leaves nothing in its list to run or to read.

## Other rules
- Handlers are trusted. Nothing stops one that runs a block of its own from swapping the two Frames, and README.md warns of that.
- A reply says how every call ended, requested or not.
- Types match only if both their names and their kinds do.
- A reply whose outcomes break README.md's four rules for how a call ends is `:malformed`.
- A receiver accepts another sender's recovery call that can never run, and it ends by the four rules.
- If a call has several mistakes, it fails for the first of its inputs, its waits, its watches and its size, in that order. `:can_never_run` is the last of the mistakes in its watches.
- A block in which a wait or a watch doesn't name an earlier call is refused as `:not_earlier`.
- Waits and watches that are repeated, or listed in another order, make a different block and different Calls.
- Both sides need exactly the same service, including its names and the order of its methods. Any difference, even an added method, gets the block refused as `:other_service`.
- A damaged block is refused as `:not_a_block`, `:wrong_size` or `:other_service` if one of those applies, and otherwise as `:damaged`, with no call at fault. The other reasons are only for intact blocks.
- A block's checksum counts toward its size and its limit, and a record that lies on it is `:out_of_bounds`.
- A block in an earlier format (CHB1 or CHB2) is refused as `:not_a_block`, and a reply in one (CHR1, CHX1, CHR2 or CHX2) is `:malformed`.
- Bytes with a reply's header that names another block are `:other_block`, whatever follows it, even a wrong checksum. A refusal also has to have the right size and a known reason, or it's `:malformed`.
- A field of a result that its handler doesn't set is zero.
- A call fails with a 32-bit code and nothing else. Whatever its handler had set is dropped.
- An argument that's wired from an unrequested result can't be read even if it has no bytes. The failed call's other arguments still can.
- A Call from before `clear` is always refused, though a Reply that was read before then keeps its own. Two chains that recorded the same only have each other's Calls if they were cleared equally often, but can read each other's replies in any case.
- Values are the same if their bytes are, so 0.0 and -0.0 make different calls.
- A call shares bytes with at most one earlier result, which is the one that saves the most.
