// The list of methods that a caller and a receiver agree on, and the layouts that follow from it.

part of chained

// A block numbers methods and fields in 16 bits.
const max_count = 0xffff

// One method, with the name and the type of each of its fields.
pub data Signature {
  name: Text,
  arguments: List<(Text, Type)> = [],
  result: List<(Text, Type)> = [],
}

// Fields have the same type_id exactly when they have the same Type.
type Field { type_id: Size, kind: Kind, offset: u32, size: u16 }

fn Field.end(self) -> u32 { @offset + @size }

// A record's fields lie in the order they were declared, with no padding.
type Layout { fields: List<Field>, size: u32 }
  claim every field in @fields { field.offset + field.size <= @size }
  claim @fields.size <= max_count and lie_in_order(@fields, @size)

type Layouts { arguments: Layout, result: Layout }

// Make a Service a constant, along with its methods and fields. Names are then looked up while the
// program is built, and a wrong one stops the build.
pub type Service {
  signatures: List<Signature>,
  layouts: List<Layouts>,
  fingerprint: u64,
  type_ids: ProofOnly<Map<Type, Size>>,
}
  claim @layouts.size == @signatures.size <= max_count
  claim has_numbered_types(@signatures, @layouts, @type_ids)

pub type Method { fingerprint: u64, index: u16 }

Method is Equal

// A field of a method's arguments, which is read as a T.
pub type Argument<T> { internal readonly method: Method, index: u16, offset: u32 }

// A field of a method's result, which is read and written as a T.
pub type Output<T> { internal readonly method: Method, index: u16, offset: u32 }

// Each Text is the name of a method.
pub type BadService =
  | too_many_methods
  | repeated_method(Text)
  | too_many_fields(Text)
  | repeated_field(Text)

BadService is Shown {
  fn text(self) -> Text {
    match self {
      :too_many_methods => "a service can have at most {max_count} methods"
      :repeated_method(name) => "two methods are named {name}"
      :too_many_fields(name) => "{name} has a record with more than {max_count} fields"
      :repeated_field(name) => "{name} has a record in which two fields have the same name"
    }
  }
}

pub fn Service.new(take signatures: List<Signature>) -> Service fails BadService {
  claim if succeeds { result.signatures == old signatures }

  if signatures.size > max_count { fail :too_many_methods }
  var names = Set<Text>(), type_ids = Map<Type, Size>(), layouts = List<Layouts>()
  for index, signature in signatures {
    invariant layouts.size == index and are_distinct(type_ids)
    invariant every method in 0..index {
      is_numbered(signatures[method].arguments, layouts[method].arguments.fields, type_ids)
        and is_numbered(signatures[method].result, layouts[method].result.fields, type_ids)
    }

    if not names.add(signature.name) { fail :repeated_method(signature.name) }
    arguments = lay_out(signature.name, signature.arguments, edit type_ids)
    result = lay_out(signature.name, signature.result, edit type_ids)
    layouts.push(Layouts { arguments, result })
  }

  Service {
    fingerprint: fingerprint_of(signatures),
    signatures,
    layouts,
    type_ids: proof_only(type_ids),
  }
}

fn lay_out(method: Str, declared: [(Text, Type)], edit type_ids: Map<Type, Size>) -> Layout
    fails BadService {
  proved require are_distinct(type_ids)
  claim if succeeds {
    are_distinct(type_ids) and is_numbered(declared, result.fields, type_ids)
  }

  claim every known, id in old type_ids { type_ids.get(known) == id }

  if declared.size > max_count { fail :too_many_fields(method) }
  var names = Set<Text>(), fields = List<Field>(), offset = u32(0)
  for index, (name, field_type) in declared {
    invariant are_distinct(type_ids) and is_numbered(declared[..index], fields, type_ids)
    invariant lie_in_order(fields, offset)

    if not names.add(name) { fail :repeated_field(method) }
    type_id = type_ids.get_or_insert(field_type, type_ids.size)
    size = field_type.kind.size()
    fields.push(Field { type_id, kind: field_type.kind, offset, size })
    offset += size
  }

  Layout { fields, size: offset }
}

// A hash of every name and kind, so that two sides notice if their services differ. It's part of
// the format: each list of fields and each text is hashed after its size.
fn fingerprint_of(signatures: [Signature]) -> u64 {
  var described = List<u8>()
  for signature in signatures {
    describe(signature.name, edit described)
    describe_fields(signature.arguments, edit described)
    describe_fields(signature.result, edit described)
  }

  // This is FNV-1a. It only has to catch accidents, since a block is checked whatever it claims.
  var hash: u64 = 0xcbf2_9ce4_8422_2325
  for byte in described { hash = (hash ^ u64(byte)) *% 0x100_0000_01b3 }
  hash
}

fn describe_fields(fields: [(Text, Type)], edit described: List<u8>) {
  described.put_le_i64(fields.size)
  for (name, field_type) in fields {
    describe(name, edit described)
    describe(field_type.name, edit described)
    described.push(match field_type.kind {
      :u8 | :u16 | :u32 | :u64 => 'u'
      :i32 | :i64 => 'i'
      :f64 => 'f'
      :bytes(_) => 'b'
    })

    described.put_le16(field_type.kind.size())
  }
}

fn describe(name: Str, edit described: List<u8>) {
  described.put_le_i64(name.size)
  described.extend(name)
}

// Names are written in the program, so a wrong one here or below is the programmer's mistake.
pub fn Service.method(self, name: Str) -> Method {
  require @signatures.any(signature => signature.name == name)
  claim @has(result) and @signatures[result.index].name == name

  index = @signatures.find_where(signature => signature.name == name) else never
  Method { fingerprint: @fingerprint, index: u16(index) }
}

// The method needs an argument with this name, and with T's kind.
pub fn Service.argument<T: Value>(self, method: Method, name: Str) -> Argument<T> {
  require @has(method)
  require find_field(@signatures[method.index].arguments, name, T.kind()) is not none
  claim result.method == method and @has_argument(result) and @is_whole_argument(result)
  claim any index, (declared, field_type) in @signatures[method.index].arguments {
    declared == name
      and field_type.kind == T.kind()
      and result.index == index
      and result.offset == argument_span(self, method.index, index).offset
  }

  index = find_field(@signatures[method.index].arguments, name, T.kind()) else never
  offset = @layouts[method.index].arguments.fields[index].offset
  Argument { method, index: u16(index), offset }
}

// The method's result needs a field with this name, and with T's kind.
pub fn Service.output<T: Value>(self, method: Method, name: Str) -> Output<T> {
  require @has(method)
  require find_field(@signatures[method.index].result, name, T.kind()) is not none
  claim result.method == method and @has_output(result)
  claim result.offset == result_span(self, method.index, result.index).offset
  claim @signatures[method.index].result.get(result.index) is some((declared, field_type))
    and field_type.kind == T.kind()
    and declared == name

  index = find_field(@signatures[method.index].result, name, T.kind()) else never
  Output { method, index: u16(index), offset: @layouts[method.index].result.fields[index].offset }
}

pub fn Service.has(self, method: Method) -> Bool {
  method.fingerprint == @fingerprint and method.index < @layouts.size
}

fn Service.result_of(self, method: u16) -> read Layout { @layouts[method].result }

fn find_field(fields: [(Text, Type)], name: Str, kind: Kind) -> Int? {
  fields.find_where(field => field.0 == name and field.1.kind == kind)
}
