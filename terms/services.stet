// Where a service's fields lie in their records, and when two of them have the same type.

part of chained

// Whether a T at that place is inside the arguments of one of the service's methods.
internal spec fn Service.has_argument<T: Value>(self, argument: Argument<T>) -> Bool {
  @has(argument.method)
    and argument.offset + T.kind().size() <= arguments_size(self, argument.method.index)
}

// Whether it has the position, the offset and the size of one of those arguments.
internal spec fn Service.is_whole_argument<T: Value>(self, argument: Argument<T>) -> Bool {
  span = argument_span(self, argument.method.index, argument.index)
  @has(argument.method)
    and argument_type(self, argument.method.index, argument.index) is not none
    and span.offset == argument.offset
    and span.size == T.kind().size()
}

internal spec fn Service.has_output<T: Value>(self, output: Output<T>) -> Bool {
  @has(output.method) and output.offset + T.kind().size() <= result_size(self, output.method.index)
}

// Whether the fields fill a record of this size from its start to its end, one after another.
spec fn lie_in_order(fields: [Field], size: Int) -> Bool {
  size == offset_after(fields, fields.size) and every index, field in fields {
    field.offset == offset_after(fields, index)
      and field.size == field.kind.size()
      and field.offset + field.size <= size
      and every earlier in 0..index {
        fields[earlier].offset + fields[earlier].size <= field.offset
      }
  }
}

// Where the first `count` fields end.
spec fn offset_after(fields: [Field], count: Int) -> Int {
  if fields.get(count - 1) is some(last) { last.offset + last.size } else { 0 }
}

// Whether each field has the number of the type that it was declared with, and no two types have
// the same number.
spec fn has_numbered_types(
  signatures: [Signature],
  layouts: [Layouts],
  type_ids: Map<Type, Size>,
) -> Bool {
  opaque

  layouts.size == signatures.size
    and are_distinct(type_ids)
    and every method, signature in signatures {
      is_numbered(signature.arguments, layouts[method].arguments.fields, type_ids)
        and is_numbered(signature.result, layouts[method].result.fields, type_ids)
    }
}

spec fn is_numbered(declared: [(Text, Type)], fields: [Field], type_ids: Map<Type, Size>) -> Bool {
  fields.size == declared.size and every index, field in fields {
    type_ids.get(declared[index].1) == field.type_id and field.kind == declared[index].1.kind
  }
}

spec fn are_distinct(type_ids: Map<Type, Size>) -> Bool {
  every one, id in type_ids {
    id < type_ids.size and every other, other_id in type_ids { id != other_id or one == other }
  }
}

// A field of a result and an argument have the same number exactly when they were declared with the
// same Type, and then they have the same size.
pub proof fn numbers_stand_for_types(
  service: Service,
  source: Int,
  from: Int,
  target: Int,
  to: Int,
) {
  require result_type(service, source, from) is not none
  require argument_type(service, target, to) is not none

  spec output = service.layouts[source].result.fields[from]
  spec argument = service.layouts[target].arguments.fields[to]
  claim (output.type_id == argument.type_id)
    == (service.signatures[source].result[from].1 == service.signatures[target].arguments[to].1)
  claim if output.type_id == argument.type_id { output.size == argument.size }
}

// The type of a field of a method's result, or none if there's no such field.
spec fn result_type(service: Service, method: Int, field: Int) -> Int? {
  (try (try service.layouts.get(method)).result.fields.get(field)).type_id
}

spec fn argument_type(service: Service, method: Int, field: Int) -> Int? {
  (try (try service.layouts.get(method)).arguments.fields.get(field)).type_id
}

// Where a field is in its record. One that doesn't exist is empty.
spec data Span { offset: Int, size: Int }

spec fn argument_span(service: Service, method: Int, field: Int) -> Span {
  span_in(if service.layouts.get(method) is some(both) { both.arguments.fields } else { [] }, field)
}

spec fn result_span(service: Service, method: Int, field: Int) -> Span {
  span_in(if service.layouts.get(method) is some(both) { both.result.fields } else { [] }, field)
}

spec fn span_in(fields: [Field], index: Int) -> Span {
  field = fields.get(index) else return Span { offset: 0, size: 0 }
  Span { offset: field.offset, size: field.size }
}

spec fn arguments_size(service: Service, method: Int) -> Int {
  if service.layouts.get(method) is some(both) { both.arguments.size } else { 0 }
}

spec fn result_size(service: Service, method: Int) -> Int {
  if service.layouts.get(method) is some(both) { both.result.size } else { 0 }
}
