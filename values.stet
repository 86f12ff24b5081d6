// The kinds of value that a field can hold, and how each is stored. Numbers are little-endian, and
// every pattern of bits is a valid value, so a field's contents never need checking.

part of chained

pub type Kind = | u8 | u16 | u32 | u64 | i32 | i64 | f64 | bytes(u16)

fn Kind.size(self) -> u16 {
  match self {
    :u8 => 1
    :u16 => 2
    :u32 | :i32 => 4
    :u64 | :i64 | :f64 => 8
    :bytes(count) => count
  }
}

// A wire can join two fields only if both the names and the kinds of their types are the same.
pub data Type { name: Text, kind: Kind }

// What a field of the kind :bytes(n) holds.
pub data Raw<n> { bytes: [u8; n] }

// The Stet types that fields are read and written as, one for each Kind.
pub trait Value: Plain {
  internal kind() -> Kind

  internal load(bytes: [u8], at: Size) -> Self
    require at + Self.kind().size() <= bytes.size
    claim never panics
    claim terminates

  internal store(self, edit bytes: [u8], at: Size)
    require at + Self.kind().size() <= bytes.size
    claim never panics
    claim identical(Self.load(bytes, at), self)
    claim is_same_outside(old bytes, bytes, at, at + Self.kind().size())
}

u8 is Value {
  fn kind() -> Kind { :u8 }
  fn load(bytes: [u8], at: Size) -> u8 { bytes[at] }
  fn store(self, edit bytes: [u8], at: Size) { bytes[at] = self }
}

u16 is Value {
  fn kind() -> Kind { :u16 }
  fn load(bytes: [u8], at: Size) -> u16 { bytes.load_le16(at) }
  fn store(self, edit bytes: [u8], at: Size) { bytes.store_le16(at, self) }
}

u32 is Value {
  fn kind() -> Kind { :u32 }
  fn load(bytes: [u8], at: Size) -> u32 { bytes.load_le32(at) }
  fn store(self, edit bytes: [u8], at: Size) { bytes.store_le32(at, self) }
}

u64 is Value {
  fn kind() -> Kind { :u64 }
  fn load(bytes: [u8], at: Size) -> u64 { bytes.load_le64(at) }
  fn store(self, edit bytes: [u8], at: Size) { bytes.store_le64(at, self) }
}

i32 is Value {
  fn kind() -> Kind { :i32 }
  fn load(bytes: [u8], at: Size) -> i32 { i32.wrap(bytes.load_le32(at)) }
  fn store(self, edit bytes: [u8], at: Size) { bytes.store_le32(at, u32.wrap(self)) }
}

Int is Value {
  fn kind() -> Kind { :i64 }
  fn load(bytes: [u8], at: Size) -> Int { Int.wrap(bytes.load_le64(at)) }
  fn store(self, edit bytes: [u8], at: Size) { bytes.store_le64(at, u64.wrap(self)) }
}

F64 is Value {
  fn kind() -> Kind { :f64 }
  fn load(bytes: [u8], at: Size) -> F64 { F64.from_bits(bytes.load_le64(at)) }
  fn store(self, edit bytes: [u8], at: Size) { bytes.store_le64(at, @bits()) }
}

pub Raw<n> is Value {
  fn kind() -> Kind { :bytes(u16(n)) }

  fn load(bytes: [u8], at: Size) -> Raw<n> {
    var raw = Raw<n> { bytes: [0; n] }
    raw.bytes.copy_from(bytes[at..at + n])
    raw
  }

  fn store(self, edit bytes: [u8], at: Size) { bytes[at..at + n].copy_from(@bytes) }
}
