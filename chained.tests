// These tests see the package's private names. Those in tests/ see only what a user does.

const count = Type { name: "Count", kind: :u16 }
const order = Type { name: "OrderId", kind: :u64 }
const customer = Type { name: "CustomerId", kind: :u64 }

fn taking(take arguments: List<(Text, Type)>) -> Signature { Signature { name: "f", arguments } }

test "fields are packed in order, and only the same type gets the same id" {
  wide_count = Type { name: "Count", kind: :u32 }
  fields: List<(Text, Type)> = [("a", count), ("b", order), ("c", customer), ("d", wide_count)]
  service = Service([Signature { name: "f", arguments: fields, result: [("a", order)] }])
  layouts = service.layouts[0]
  expect layouts.arguments.fields.map(field => field.offset) == [0, 2, 10, 18]
  expect layouts.arguments.size == 22
  expect layouts.arguments.fields.map(field => field.type_id) == [0, 1, 2, 3]
  expect layouts.result.fields[0].type_id == 1
  expect service.argument<u64>(service.method("f"), "c").offset == 10
}

test "a service with a repeated name is refused" {
  expect Service([taking([]), taking([])]) fails :repeated_method("f")
  expect Service([taking([("a", count), ("a", order)])]) fails :repeated_field("f")
}

test "a method is found by the whole of its name" {
  names = ["refund_all", "Refund", "refund", ""]
  service = Service(names.list().map(name => Signature { name }))
  for index, name in names { expect service.method(name).index == index }
}

test "a service can't have more methods or fields than a block can number" {
  expect Service(List.filled(0x10000, taking([]))) fails :too_many_methods
  expect Service([taking(List.filled(0x10000, ("a", count)))]) fails :too_many_fields("f")
}

test "any change to a signature changes the fingerprint" {
  signatures = [
    taking([("a", order)]),
    taking([("b", order)]),
    taking([("a", customer)]),
    taking([("a", Type { name: "OrderId", kind: :i64 })]),
    taking([("a", Type { name: "OrderId", kind: :u32 })]),
    taking([("aO", Type { name: "rderId", kind: :u64 })]),
    Signature { name: "g", arguments: [("a", order)] },
    Signature { name: "f", result: [("a", order)] },
  ]

  expect Set.of(signatures.map(signature => Service([signature]).fingerprint)).size == 8
}

test "each kind has its own fingerprint, even among kinds of one size" {
  numbers: List<Kind> = [:u8, :u16, :u32, :u64, :i32, :i64, :f64]
  kinds = numbers + [0, 1, 2, 4, 8, 0x101].map(size => Kind.bytes(u16(size)))
  fingerprints = kinds.map(kind => Service([taking([("a", Type { name: "A", kind })])]).fingerprint)
  expect Set.of(fingerprints).size == kinds.size
}

test "the order of methods and of fields is part of the fingerprint" {
  (f, g) = (Signature { name: "f" }, Signature { name: "g" })
  expect Service([f, g]).fingerprint != Service([g, f]).fingerprint
  expect Service([f, g]).fingerprint != Service([f]).fingerprint
  expect Service([taking([("a", order), ("b", count)])]).fingerprint
    != Service([taking([("b", count), ("a", order)])]).fingerprint
}

fn stored<T: Value + Equal>(value: T) -> List<u8> {
  var bytes = List.filled(1 + T.kind().size(), u8(0))
  value.store(edit bytes, 1)
  expect T.load(bytes, 1) == value
  bytes[1..]
}

test "each kind of value is stored little-endian, and reads back" {
  expect stored(u8(7)) == [7]
  expect stored(u16(0x102)) == [2, 1]
  expect stored(u32(0x1020304)) == [4, 3, 2, 1]
  expect stored(u64(0xff00_0000_0000_0001)) == [1, 0, 0, 0, 0, 0, 0, 255]
  expect stored(i32(-2)) == [254, 255, 255, 255]
  expect stored(-2) == [254, 255, 255, 255, 255, 255, 255, 255]
  expect stored(1.0) == [0, 0, 0, 0, 0, 0, 0xf0, 0x3f]
  expect stored(Raw<3> { bytes: [1, 2, 3] }) == [1, 2, 3]
}

const orders = Service([
  Signature {
    name: "open",
    arguments: [("who", customer)],
    result: [("id", order), ("who", customer)],
  },
  Signature { name: "join", arguments: [("a", order), ("b", order)], result: [("items", count)] },
])

// A block's parts, for tests to spoil before it gets its checksum. As they stand, they open an
// order and join it to itself.
type Parts {
  header: Header = Header {
    magic: block_magic,
    size: 116,
    fingerprint: orders.fingerprint,
    call_count: 2,
    wire_count: 2,
  },
  open: CallEntry = CallEntry {
    method: 0,
    wire_count: 0,
    arguments_at: 66,
    result_at: 74,
    requested: 0,
  },
  join: CallEntry = CallEntry {
    method: 1,
    wire_count: 2,
    arguments_at: 90,
    result_at: 106,
    requested: 1,
  },
  first: Wire = Wire { from_call: 0, from_field: 0, to_field: 0 },
  second: Wire = Wire { from_call: 0, from_field: 0, to_field: 1 },
}

fn refusal(damage: fn(edit Parts)) -> (Fault, u32?)? {
  var parts = Parts {}, block = List.filled(116, u8(0)), plan = Plan {}
  damage(edit parts)
  parts.header.store(edit block)
  parts.open.store(edit block, 24)
  parts.join.store(edit block, 37)
  parts.first.store(edit block, 50)
  parts.second.store(edit block, 58)
  seal(edit block)
  plan.load(orders, block) catch refused { return (refused.fault, refused.call) }
  none
}

test "a block with a bad header is refused" {
  expect refusal((edit _) => {}) is none
  expect refusal((edit parts) => { parts.header.magic += 1 }) is some((:not_a_block, none))
  expect refusal((edit parts) => { parts.header.size = each(115, 117) })
    is some((:wrong_size, none))
  expect refusal((edit parts) => { parts.header.call_count = 0xffff_ffff })
    is some((:wrong_size, none))
  expect refusal((edit parts) => { parts.header.wire_count = each(8, 0xffff_ffff) })
    is some((:wrong_size, none))
  expect refusal((edit parts) => { parts.header.fingerprint ^= 1 }) is some((:other_service, none))
}

test "a block with a bad call is refused" {
  expect refusal((edit parts) => { parts.join.method = 2 }) is some((:unknown_method, some(1)))
  expect refusal((edit parts) => { parts.open.requested = 2 }) is some((:unknown_flag, some(0)))
  expect refusal((edit parts) => { parts.join.wire_count = 3 }) is some((:wire_count, some(1)))
  expect refusal((edit parts) => { parts.join.wire_count = 1 }) is some((:wire_count, none))
}

test "a record can't reach into the tables or the checksum, or past the end" {
  expect refusal((edit parts) => { parts.open.arguments_at = 65 })
    is some((:out_of_bounds, some(0)))
  expect refusal((edit parts) => { parts.join.result_at = each(64, 107, 114, 115, 0xffff_ffff) })
    is some((:out_of_bounds, some(1)))
}

test "records can't overlap, even by a byte" {
  expect refusal((edit parts) => { parts.open.result_at = 73 }) is some((:overlap, some(0)))
  expect refusal((edit parts) => { parts.join.arguments_at = each(66, 89, 91) })
    is some((:overlap, some(1)))
  expect refusal((edit parts) => { parts.join.result_at = each(66, 74, 105) })
    is some((:overlap, some(1)))
}

test "an argument can share bytes only with the field that it's wired to" {
  // The second argument lies on the order's id, and the first on the eight bytes before that.
  expect refusal((edit parts) => { (parts.open.result_at, parts.join.arguments_at) = (82, 74) })
    is none

  // The first lies on the id, so copying the id into the second would overwrite the customer.
  expect refusal((edit parts) => { parts.join.arguments_at = 74 }) is some((:overlap, some(1)))
}

test "a block with a bad wire is refused" {
  expect refusal((edit parts) => { parts.first.from_call = each(1, 2) })
    is some((:not_earlier, some(1)))
  expect refusal((edit parts) => { parts.first.from_field = 2 }) is some((:unknown_field, some(1)))
  expect refusal((edit parts) => { parts.second.to_field = 2 }) is some((:unknown_field, some(1)))
  expect refusal((edit parts) => { parts.second.to_field = 0 }) is some((:wire_order, some(1)))
  expect refusal((edit parts) => { parts.first.from_field = 1 }) is some((:wrong_type, some(1)))
}

test "a wait names an earlier call, follows the wires that have values, and may be repeated" {
  expect refusal((edit parts) => { parts.second = Wire.wait(0) }) is none
  expect refusal((edit parts) => { (parts.first, parts.second) = (Wire.wait(0), Wire.wait(0)) })
    is none
  expect refusal((edit parts) => { parts.first = Wire.wait(0) }) is some((:wire_order, some(1)))
  expect refusal((edit parts) => { parts.second = Wire.wait(each(1, 2, 0xffff_ffff)) })
    is some((:not_earlier, some(1)))
  expect refusal((edit parts) => {
    parts.second = Wire { ..Wire.wait(0), from_field: each(2, 0xffff) }
  }) is some((:unknown_field, some(1)))
}

test "a wait doesn't let an argument lie on the result that it waits for" {
  expect refusal((edit parts) => {
    (parts.first, parts.second) = (Wire.wait(0), Wire.wait(0))
    parts.join.arguments_at = 74
  }) is some((:overlap, some(1)))
}

test "a block that's cut short anywhere is refused" {
  var chain = Chain(orders), plan = Plan {}
  _ = chain.call(orders.method("open"), [:u64(1)])
  block = chain.pack()
  for size in 0..block.size { expect plan.load(orders, block[..size]) fails Refusal { .. } }
  expect plan.load(orders, block) succeeds
}
