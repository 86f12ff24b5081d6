// The list of methods that a caller and a receiver agree on, and the layouts that follow from it.

part of chained

// A block numbers methods and fields in 16 bits.
const max_count = 0xffff

// One method, with the name and the type of each of its fields.
pub data Signature {
  name: Text,
  arguments: List<(Text, Type)> = [],
  result: List<(Text, Type)> = [],
}

// Fields have the same type_id exactly when they have the same Type.
type Field { type_id: Size, kind: Kind, offset: u32, size: u16 }

fn Field.end(self) -> u32 { @offset + @size }

// A record's fields lie in the order they were declared, with no padding.
type Layout { fields: List<Field>, size: u32 }
  claim every field in @fields { field.offset + field.size <= @size }
  claim @fields.size <= max_count and lie_in_order(@fields, @size)

type Layouts { arguments: Layout, result: Layout }

// Make a Service a constant, along with its methods and fields. Names are then looked up while the
// program is built, and a wrong one stops the build.
pub type Service {
  signatures: List<Signature>,
  layouts: List<Layouts>,
  fingerprint: u64,
  type_ids: ProofOnly<Map<Type, Size>>,
}
  claim @layouts.size == @signatures.size <= max_count
  claim has_numbered_types(@signatures, @layouts, @type_ids)

pub type Method { fingerprint: u64, index: u16 }

Method is Equal

// A field of a method's arguments, which is read as a T.
pub type Argument<T> { internal readonly method: Method, index: u16, offset: u32 }

// A field of a method's result, which is read and written as a T.
pub type Output<T> { internal readonly method: Method, index: u16, offset: u32 }

// Each Text is the name of a method.
pub type BadService =
  | too_many_methods
  | repeated_method(Text)
  | too_many_fields(Text)
  | repeated_field(Text)

BadService is Shown {
  fn text(self) -> Text {
    match self {
      :too_many_methods => "a service can have at most {max_count} methods"
      :repeated_method(name) => "two methods are named {name}"
      :too_many_fields(name) => "{name} has a record with more than {max_count} fields"
      :repeated_field(name) => "{name} has a record in which two fields have the same name"
    }
  }
}

pub fn Service.new(take signatures: List<Signature>) -> Service fails BadService {
  claim if succeeds { result.signatures == old signatures }

  if signatures.size > max_count { fail :too_many_methods }
  var names = Set<Text>(), type_ids = Map<Type, Size>(), layouts = List<Layouts>()
  for index, signature in signatures {
    invariant layouts.size == index and are_distinct(type_ids)
    invariant every method in 0..index {
      is_numbered(signatures[method].arguments, layouts[method].arguments.fields, type_ids)
        and is_numbered(signatures[method].result, layouts[method].result.fields, type_ids)
    }

    if not names.add(signature.name) { fail :repeated_method(signature.name) }
    arguments = lay_out(signature.name, signature.arguments, edit type_ids)
    result = lay_out(signature.name, signature.result, edit type_ids)
    layouts.push(Layouts { arguments, result })
  }

  Service {
    fingerprint: fingerprint_of(signatures),
    signatures,
    layouts,
    type_ids: proof_only(type_ids),
  }
}

fn lay_out(method: Str, declared: [(Text, Type)], edit type_ids: Map<Type, Size>) -> Layout
    fails BadService {
  proved require are_distinct(type_ids)
  claim if succeeds {
    are_distinct(type_ids) and is_numbered(declared, result.fields, type_ids)
  }

  claim every known, id in old type_ids { type_ids.get(known) == id }

  if declared.size > max_count { fail :too_many_fields(method) }
  var names = Set<Text>(), fields = List<Field>(), offset = u32(0)
  for index, (name, field_type) in declared {
    invariant are_distinct(type_ids) and is_numbered(declared[..index], fields, type_ids)
    invariant lie_in_order(fields, offset)

    if not names.add(name) { fail :repeated_field(method) }
    type_id = type_ids.get_or_insert(field_type, type_ids.size)
    size = field_type.kind.size()
    fields.push(Field { type_id, kind: field_type.kind, offset, size })
    offset += size
  }

  Layout { fields, size: offset }
}

// A hash of every name and kind, so that two sides notice if their services differ. It's part of
// the format: each list of fields and each text is hashed after its size.
fn fingerprint_of(signatures: [Signature]) -> u64 {
  var described = List<u8>()
  for signature in signatures {
    describe(signature.name, edit described)
    describe_fields(signature.arguments, edit described)
    describe_fields(signature.result, edit described)
  }

  // This is FNV-1a. It only has to catch accidents, since a block is checked whatever it claims.
  var hash: u64 = 0xcbf2_9ce4_8422_2325
  for byte in described { hash = (hash ^ u64(byte)) *% 0x100_0000_01b3 }
  hash
}

fn describe_fields(fields: [(Text, Type)], edit described: List<u8>) {
  described.put_le_i64(fields.size)
  for (name, field_type) in fields {
    describe(name, edit described)
    describe(field_type.name, edit described)
    described.push(match field_type.kind {
      :u8 | :u16 | :u32 | :u64 => 'u'
      :i32 | :i64 => 'i'
      :f64 => 'f'
      :bytes(_) => 'b'
    })

    described.put_le16(field_type.kind.size())
  }
}

fn describe(name: Str, edit described: List<u8>) {
  described.put_le_i64(name.size)
  described.extend(name)
}

// Names are written in the program, so a wrong one here or below is the programmer's mistake.
pub fn Service.method(self, name: Str) -> Method {
  require @signatures.any(signature => signature.name == name)
  claim @has(result) and @signatures[result.index].name == name

  index = @signatures.find_where(signature => signature.name == name) else never
  Method { fingerprint: @fingerprint, index: u16(index) }
}

// The method needs an argument with this name, and with T's kind.
pub fn Service.argument<T: Value>(self, method: Method, name: Str) -> Argument<T> {
  require @has(method)
  require find_field(@signatures[method.index].arguments, name, T.kind()) is not none
  claim result.method == method and @has_argument(result) and @is_whole_argument(result)
  claim any index, (declared, field_type) in @signatures[method.index].arguments {
    declared == name
      and field_type.kind == T.kind()
      and result.index == index
      and result.offset == argument_span(self, method.index, index).offset
  }

  index = find_field(@signatures[method.index].arguments, name, T.kind()) else never
  offset = @layouts[method.index].arguments.fields[index].offset
  Argument { method, index: u16(index), offset }
}

// The method's result needs a field with this name, and with T's kind.
pub fn Service.output<T: Value>(self, method: Method, name: Str) -> Output<T> {
  require @has(method)
  require find_field(@signatures[method.index].result, name, T.kind()) is not none
  claim result.method == method and @has_output(result)
  claim result.offset == result_span(self, method.index, result.index).offset
  claim @signatures[method.index].result.get(result.index) is some((declared, field_type))
    and field_type.kind == T.kind()
    and declared == name

  index = find_field(@signatures[method.index].result, name, T.kind()) else never
  Output { method, index: u16(index), offset: @layouts[method.index].result.fields[index].offset }
}

pub fn Service.has(self, method: Method) -> Bool {
  method.fingerprint == @fingerprint and method.index < @layouts.size
}

fn Service.result_of(self, method: u16) -> read Layout { @layouts[method].result }

fn find_field(fields: [(Text, Type)], name: Str, kind: Kind) -> Int? {
  fields.find_where(field => field.0 == name and field.1.kind == kind)
}

// The rest of this file is for claims.

// Whether a T at that place is inside the arguments of one of the service's methods.
internal spec fn Service.has_argument<T: Value>(self, argument: Argument<T>) -> Bool {
  @has(argument.method)
    and argument.offset + T.kind().size() <= arguments_size(self, argument.method.index)
}

// Whether it has the position, the offset and the size of one of those arguments.
internal spec fn Service.is_whole_argument<T: Value>(self, argument: Argument<T>) -> Bool {
  span = argument_span(self, argument.method.index, argument.index)
  @has(argument.method)
    and argument_type(self, argument.method.index, argument.index) is not none
    and span.offset == argument.offset
    and span.size == T.kind().size()
}

internal spec fn Service.has_output<T: Value>(self, output: Output<T>) -> Bool {
  @has(output.method) and output.offset + T.kind().size() <= result_size(self, output.method.index)
}

// Whether the fields fill a record of this size from its start to its end, one after another.
spec fn lie_in_order(fields: [Field], size: Int) -> Bool {
  size == offset_after(fields, fields.size) and every index, field in fields {
    field.offset == offset_after(fields, index)
      and field.size == field.kind.size()
      and field.offset + field.size <= size
      and every earlier in 0..index {
        fields[earlier].offset + fields[earlier].size <= field.offset
      }
  }
}

// Where the first `count` fields end.
spec fn offset_after(fields: [Field], count: Int) -> Int {
  if fields.get(count - 1) is some(last) { last.offset + last.size } else { 0 }
}

// Whether each field has the number of the type that it was declared with, and no two types have
// the same number.
spec fn has_numbered_types(
  signatures: [Signature],
  layouts: [Layouts],
  type_ids: Map<Type, Size>,
) -> Bool {
  opaque

  layouts.size == signatures.size
    and are_distinct(type_ids)
    and every method, signature in signatures {
      is_numbered(signature.arguments, layouts[method].arguments.fields, type_ids)
        and is_numbered(signature.result, layouts[method].result.fields, type_ids)
    }
}

spec fn is_numbered(declared: [(Text, Type)], fields: [Field], type_ids: Map<Type, Size>) -> Bool {
  fields.size == declared.size and every index, field in fields {
    type_ids.get(declared[index].1) == field.type_id and field.kind == declared[index].1.kind
  }
}

spec fn are_distinct(type_ids: Map<Type, Size>) -> Bool {
  every one, id in type_ids {
    id < type_ids.size and every other, other_id in type_ids { id != other_id or one == other }
  }
}

// A field of a result and an argument have the same number exactly when they were declared with the
// same Type, and then they have the same size.
pub proof fn numbers_stand_for_types(
  service: Service,
  source: Int,
  from: Int,
  target: Int,
  to: Int,
) {
  require result_type(service, source, from) is not none
  require argument_type(service, target, to) is not none

  spec output = service.layouts[source].result.fields[from]
  spec argument = service.layouts[target].arguments.fields[to]
  claim (output.type_id == argument.type_id)
    == (service.signatures[source].result[from].1 == service.signatures[target].arguments[to].1)
  claim if output.type_id == argument.type_id { output.size == argument.size }
}

// The type of a field of a method's result, or none if there's no such field.
spec fn result_type(service: Service, method: Int, field: Int) -> Int? {
  (try (try service.layouts.get(method)).result.fields.get(field)).type_id
}

spec fn argument_type(service: Service, method: Int, field: Int) -> Int? {
  (try (try service.layouts.get(method)).arguments.fields.get(field)).type_id
}

// Where a field is in its record. One that doesn't exist is empty.
spec data Span { offset: Int, size: Int }

spec fn argument_span(service: Service, method: Int, field: Int) -> Span {
  span_in(if service.layouts.get(method) is some(both) { both.arguments.fields } else { [] }, field)
}

spec fn result_span(service: Service, method: Int, field: Int) -> Span {
  span_in(if service.layouts.get(method) is some(both) { both.result.fields } else { [] }, field)
}

spec fn span_in(fields: [Field], index: Int) -> Span {
  field = fields.get(index) else return Span { offset: 0, size: 0 }
  Span { offset: field.offset, size: field.size }
}

spec fn arguments_size(service: Service, method: Int) -> Int {
  if service.layouts.get(method) is some(both) { both.arguments.size } else { 0 }
}

spec fn result_size(service: Service, method: Int) -> Int {
  if service.layouts.get(method) is some(both) { both.result.size } else { 0 }
}
