part of pace

proof fn middle_is_median(steps: [Duration]) {
  require not steps.is_empty(), steps.sorted((a, b) => a < b)

  spec at = (steps.size - 1) / 2
  spec middle = steps[at]
  claim is_median(middle, steps)
}

// No snapshot from a fold's test period on is in the first stretch.
pub proof fn first_stretch_ignores_later(
  one: Recording,
  other: Recording,
  first: Layout,
  second: Layout,
  fold: Fold,
) {
  spec start = fold.testing.start

  require first.includes(fold, one.period()), second.includes(fold, other.period())
  require identical(
    recording.earlier_than(one.added, start),
    recording.earlier_than(other.added, start),
  )

  claim first_stretch_limit(one, first) == first_stretch_limit(other, second)

  recording.keeping_ignores_later(one.added, start)
  recording.keeping_ignores_later(other.added, start)
  recording.earlier_come_first(one.snapshots, start)
  recording.earlier_come_first(other.snapshots, start)
}
