// Chooses where a call's arguments can lie on an earlier result, so that those bytes are neither
// sent twice nor copied.
//
// Layouts agree where neighboring arguments are wired to neighboring fields of one result, in the
// same order. The call's other arguments then have to stick out past the ends of that result, since
// they would otherwise overwrite its other fields:
//
//   result               | order | total |
//   arguments     | card | order | total | tip |
//                 '-head-'----shared-----'-tail'
//
// Any number of calls can share a result's bytes, but only one can have the room at each end.

part of chained

// `from_offset` is where the shared bytes start in the result. The last three are sizes.
type Sharing { from_call: u32, from_offset: u32, head: u32, shared: u32, tail: u32 }

// Returns the sharing that saves the most bytes, or the first of those that tie. The inputs have
// been checked, so fields that are wired together have the same size.
fn Chain.best_sharing(self, method: u16, inputs: [Input]) -> Sharing? {
  proved require method < @service.layouts.size
    and @accepts(@service.layouts[method].arguments, inputs)
  claim @can_share(method, inputs, result)

  arguments = @service.layouts[method].arguments
  var best: Sharing? = none, end = 0
  while end < inputs.size {
    start = end
    end += 1
    :wire(source) = inputs[start] else continue
    while end < inputs.size and follows(inputs[end], source, end - start) { end += 1 }

    head = arguments.fields[start].offset
    shared = arguments.fields[end - 1].end() - head
    tail = arguments.size - head - shared
    earlier = @calls[source.call.index]
    result = @service.result_of(earlier.method)
    from_offset = result.fields[source.field].offset
    head_fits = head == 0 or (from_offset == 0 and earlier.room_before == 0)
    tail_fits = tail == 0 or (from_offset + shared == result.size and earlier.room_after == 0)
    if head_fits and tail_fits and shared > (best?.shared else 0) {
      sharing = Sharing { from_call: source.call.index, from_offset, head, shared, tail }
      proof run_can_be_shared(self, method, inputs, source, start, end, sharing)
      best = sharing
    }
  }

  best
}

// Whether the input is wired to the field that's `distance` places after the source.
fn follows(input: Input, source: Source, distance: Int) -> Bool {
  input is :wire(next)
    and next.call.index == source.call.index
    and next.field == source.field + distance
}

fn Recorded.reserve_room(edit self, sharing: Sharing) {
  if sharing.head > 0 { @room_before = sharing.head }
  if sharing.tail > 0 { @room_after = sharing.tail }
}

// Whether the argument at this offset is among the shared bytes.
fn Sharing.covers(self, offset: u32) -> Bool { @head <= offset < @head + @shared }
