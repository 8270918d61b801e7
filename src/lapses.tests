type Step = Int where 0 <= it <= 2

test "the first moment outside a lapse matches a search of the notes" (steps: List<(Step, Bool)>) {
  var lapses = Lapses.new(), notes = List<(Int, Bool)>(), latest = 0
  for (step, has_mid) in steps {
    latest += step
    lapses.note(Moment.from_seconds(latest), has_mid)
    notes.push((latest, has_mid))
  }

  var expected: Moment? = none
  for second in reverse -1..=latest + 1 {
    now = Moment.from_seconds(second)
    if notes.last_where(note => note.0 <= second) is not some((_, false)) { expected = now }
    expect lapses.first_moment_outside(now) == expected
  }
}
