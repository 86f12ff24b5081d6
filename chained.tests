// These tests see the package's private names. Those in tests/ see only what a user does.

const count = Type { name: "Count", kind: :u16 }
const order = Type { name: "OrderId", kind: :u64 }
const customer = Type { name: "CustomerId", kind: :u64 }

fn taking(take arguments: List<(Text, Type)>) -> Signature { Signature { name: "f", arguments } }

test "fields are packed in order, and only the same type gets the same id" {
  wide_count = Type { name: "Count", kind: :u32 }
  fields: List<(Text, Type)> = [("a", count), ("b", order), ("c", customer), ("d", wide_count)]
  service = Service([Signature { name: "f", arguments: fields, result: [("a", order)] }])
  layouts = service.layouts[0]
  expect layouts.arguments.fields.map(field => field.offset) == [0, 2, 10, 18]
  expect layouts.arguments.size == 22
  expect layouts.arguments.fields.map(field => field.type_id) == [0, 1, 2, 3]
  expect layouts.result.fields[0].type_id == 1
  expect service.argument<u64>(service.method("f"), "c").offset == 10
}

test "a service with a repeated name is refused" {
  expect Service([taking([]), taking([])]) fails :repeated_method("f")
  expect Service([taking([("a", count), ("a", order)])]) fails :repeated_field("f")
}

test "a service can't have more methods or fields than a block can number" {
  expect Service(List.filled(0x10000, taking([]))) fails :too_many_methods
  expect Service([taking(List.filled(0x10000, ("a", count)))]) fails :too_many_fields("f")
}

test "any change to a signature changes the fingerprint" {
  signatures = [
    taking([("a", order)]),
    taking([("b", order)]),
    taking([("a", customer)]),
    taking([("a", Type { name: "OrderId", kind: :i64 })]),
    taking([("a", Type { name: "OrderId", kind: :u32 })]),
    taking([("aO", Type { name: "rderId", kind: :u64 })]),
    Signature { name: "g", arguments: [("a", order)] },
    Signature { name: "f", result: [("a", order)] },
  ]

  expect Set.of(signatures.map(signature => Service([signature]).fingerprint)).size == 8
}

fn stored<T: Value + Equal>(value: T) -> List<u8> {
  var bytes = List.filled(1 + T.kind().size(), u8(0))
  value.store(edit bytes, 1)
  expect T.load(bytes, 1) == value
  bytes[1..]
}

test "each kind of value is stored little-endian, and reads back" {
  expect stored(u8(7)) == [7]
  expect stored(u16(0x102)) == [2, 1]
  expect stored(u32(0x1020304)) == [4, 3, 2, 1]
  expect stored(u64(0xff00_0000_0000_0001)) == [1, 0, 0, 0, 0, 0, 0, 255]
  expect stored(i32(-2)) == [254, 255, 255, 255]
  expect stored(-2) == [254, 255, 255, 255, 255, 255, 255, 255]
  expect stored(1.0) == [0, 0, 0, 0, 0, 0, 0xf0, 0x3f]
  expect stored(Raw<3> { bytes: [1, 2, 3] }) == [1, 2, 3]
}
