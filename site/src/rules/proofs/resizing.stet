part of resizing

// At the new scale, which is rounded down, two drawn places are at most a little too close.
proof fn steps_shrink(first: Int, second: Int, scale: Size, offset: Int, pivot: Int, factor: Size) {
  require first <= second

  spec apart = (second - first) * (scale * factor / same_size)
  spec ideally =
    ideal(second * scale + offset, pivot, factor) - ideal(first * scale + offset, pivot, factor)
  claim 0 <= apart <= ideally <= apart + second - first + 1
}

// What's inside a selection that stays on the card stays on it too.
pub proof fn part_stays_on_card(
  whole: ExactBounds,
  inner: ExactBounds,
  pivot: Pivot,
  factor: Size,
) {
  require whole.encloses(inner) and inner.is_on_card() and stays_on_card(whole, pivot, factor)
  claim stays_on_card(inner, pivot, factor)
}

// Whether the `new` offset puts a drawn place close to where it should be, and not past either end.
spec fn lands(
  drawn: Int,
  from: Int,
  to: Int,
  scale: Int,
  offset: Int,
  pivot: Int,
  factor: Int,
  new: Int,
) -> Bool {
  opaque

  place = drawn * (scale * factor / same_size) + new
  ideal(from * scale + offset, pivot, factor) <= place <= ideal(to * scale + offset, pivot, factor)
    and (place - ideal(drawn * scale + offset, pivot, factor)).abs() <= fine / 100
}

// Whether ink that goes `reach` from the pivot, scaled by a factor, still rounds to within `room`.
spec fn has_room(factor: Int, reach: Int, room: Int) -> Bool {
  opaque

  factor <= same_size or reach == 0 or reach * factor <= (room + fine / 2 - 1) * same_size
}

proof fn sides_stay_on_card(from: Int, to: Int, pivot: Int, length: Int, factor: Size) {
  require from <= pivot <= to and rounds_onto(from, length) and rounds_onto(to, length)
  require has_room(factor, pivot - from, pivot)
    and has_room(factor, to - pivot, length * fine - pivot)
  claim rounds_onto(ideal(from, pivot, factor), length)
    and rounds_onto(ideal(to, pivot, factor), length)
}
