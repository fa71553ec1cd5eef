// Lemmas that show that rounding an angle to whole turns finds the repeats, and no others.
part of poses

proof fn rounding_is_whole(count: F64) {
  require count.abs() <= 5.9e6
  claim F64(count.round().to_int_clamped(-6_000_000, 6_000_000)) == count.round()
}

proof fn rounding_finds(count: F64, turns: Turns) {
  require count.abs() <= 5.9e6, (count - F64(turns)).abs() <= 0.001
  claim count.round() == F64(turns)

  rounding_is_whole(count)
  prove count.round().to_int_clamped(-6_000_000, 6_000_000) == turns
}

proof fn holds_in_reverse(first: F64, second: F64, there: F64, back: F64) {
  require first.abs() <= 1e9, second.abs() <= 1e9, there.abs() <= 6e6, back.abs() <= 6e6
  require (first - second - 360.0 * there).abs() <= 0.1, (back + there).abs() <= 1e-12
  claim (second - first - 360.0 * back).abs() <= repeat_tolerance
}

proof fn turns_are_found(first: F64, second: F64, turns: Turns) {
  require first.abs() <= 1e9, second.abs() <= 1e9
  require (first - second - 360.0 * F64(turns)).abs() <= 0.1
  claim is_near_whole_turns(first - second) and is_near_whole_turns(second - first)

  rounding_finds((first - second) / 360.0, turns)
  rounding_finds((second - first) / 360.0, -turns)
  prove (F64(-turns) + F64(turns)).abs() <= 1e-12
  holds_in_reverse(first, second, F64(turns), ((second - first) / 360.0).round())
}

proof fn agreement_is_found(first: F64, second: F64) {
  require first.abs() <= 1e9, second.abs() <= 1e9
  claim every turns: Turns {
    if (first - second - 360.0 * F64(turns)).abs() <= 0.1 {
      is_near_whole_turns(first - second) and is_near_whole_turns(second - first)
    }
  } by {
    turns_are_found(first, second, turns)
  }
}

proof fn only_agreement_is_found(first: F64, second: F64) {
  require first.abs() <= 1e9, second.abs() <= 1e9
  claim if is_near_whole_turns(first - second) { agree_within(0.10001, :revolute, first, second) }

  rounding_is_whole((first - second) / 360.0)
}
