type Position = Int where 0 <= it <= 200

test "a range is added exactly when it overlaps no earlier one" (ranges: List<(Position, u8)>) {
  var set = ByteSet(), plain = List<Int>()
  set.reset(200)
  for (start, size) in ranges {
    end = min(start + size, 200)
    is_free = not plain.any(byte => start <= byte < end)
    expect set.add(start, end) == is_free
    if not is_free { break }
    for byte in start..end { plain.push(byte) }
  }

  set.reset(200)
  expect set.add(0, 200)
}
