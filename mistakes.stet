// Finds the mistakes that stop a call from being recorded.

part of chained

// Why a call couldn't be recorded. A number is the position of the argument, wait or watch at
// fault.
pub type BadCall =
  | wrong_count
  | wrong_type(Size)
  | unknown_source(Size)
  | unknown_wait(Size)
  | unknown_watch(Size)
  | nothing_to_watch
  | can_never_run
  | too_large

BadCall is Shown {
  fn text(self) -> Text {
    match self {
      :wrong_count => "the method takes a different number of arguments"
      :wrong_type(position) => "argument {position} has the wrong type"
      :unknown_source(position) =>
        "argument {position} is wired to a call that the chain doesn't have"
      :unknown_wait(position) => "wait {position} is for a call that the chain doesn't have"
      :unknown_watch(position) => "watch {position} is on a call that the chain doesn't have"
      :nothing_to_watch => "a recovery call has to watch at least one call"
      :can_never_run => "a recovery call can never run if it depends on each call that it watches"
      :too_large => "a block can have at most {max_block_size} bytes, "
        + "and a call at most {max_count} wires, waits and watches"
    }
  }
}

// Fails with a call's first mistake, and leaves the chain as it was either way. Returns how many of
// the inputs are wires, which saves going through them again.
inline fn Chain.check_call(
  edit self,
  method: u16,
  inputs: [Input],
  waits_for: [Call],
  watches: [Call]?,
) -> u16 fails BadCall {
  proved require method < @service.layouts.size

  wired_inputs = @check_inputs(@service.layouts[method].arguments, inputs)
  if @find_stranger(waits_for) is some(position) { fail :unknown_wait(position) }
  proof can_never_run_is_as_given(@service, method, inputs, waits_for, watches else [])
  if watches is some(watched) {
    if watched.is_empty() { fail :nothing_to_watch }
    if @find_stranger(watched) is some(position) { fail :unknown_watch(position) }
    refuse_if_can_never_run(edit @calls, inputs, waits_for, watched)
  }

  wired_inputs
}

// Returns how many of the inputs are wires.
fn Chain.check_inputs(self, arguments: Layout, inputs: [Input]) -> u16 fails BadCall {
  claim succeeds == @accepts(arguments, inputs)
  claim if succeeds { result == wires_among(inputs).size }

  if inputs.size != arguments.fields.size { fail :wrong_count }
  var wired_inputs = u16(0)
  for position, input in inputs {
    field = arguments.fields[position]
    fits = match input {
      :u8(_) => field.kind is :u8
      :u16(_) => field.kind is :u16
      :u32(_) => field.kind is :u32
      :u64(_) => field.kind is :u64
      :i32(_) => field.kind is :i32
      :i64(_) => field.kind is :i64
      :f64(_) => field.kind is :f64
      :bytes(bytes) => field.kind is :bytes(count) and count == bytes.size
      :wire(source) => {
        if not @has(source.call) { fail :unknown_source(position) }
        wired_inputs += 1
        @service.result_of(source.call.method.index).fields[source.field].type_id == field.type_id
      }
    }

    if not fits { fail :wrong_type(position) }
  }

  wired_inputs
}

// Returns the position of the first of these calls that the chain doesn't have.
fn Chain.find_stranger(self, calls: [Call]) -> Int? { calls.find_where(call => not @has(call)) }

// A recovery call can never run if it depends directly, by a wire or a wait, on each call that it
// watches. This doesn't look through other calls, as the claims' `depends_on` does.
//
// It edits `calls` only to mark the direct dependencies, and takes the marks off before it ends.
// Unlike a set, that allocates nothing, and unlike a search, it's linear in the three lists.
fn refuse_if_can_never_run(
  edit calls: [Recorded],
  inputs: [Input],
  waits_for: [Call],
  watched: [Call],
) fails BadCall {
  proved require every call in calls { not call.is_marked }
  claim identical(calls, old calls)
  claim succeeds or fails :can_never_run
  claim fails == every call in watched { is_direct_dependency(inputs, waits_for, call.index) }

  mark_direct_dependencies(edit calls, inputs, waits_for, true)
  are_all_marked = watched.all(call => calls[call.index].is_marked)
  mark_direct_dependencies(edit calls, inputs, waits_for, false)
  if are_all_marked { fail :can_never_run }
}

fn mark_direct_dependencies(
  edit calls: [Recorded],
  inputs: [Input],
  waits_for: [Call],
  is_marked: Bool,
) {
  claim calls.size == (old calls).size and every index, call in old calls {
    calls[index]
      == if is_direct_dependency(inputs, waits_for, index) {
        Recorded { ..call, is_marked }
      } else {
        call
      }
  }

  for input in inputs {
    if input is :wire(source) { calls[source.call.index].is_marked = is_marked }
  }

  for call in waits_for { calls[call.index].is_marked = is_marked }
}
