part of pace

proof fn middle_is_median(steps: [Duration]) {
  require not steps.is_empty(), steps.sorted((a, b) => a < b)

  spec at = (steps.size - 1) / 2
  spec middle = steps[at]
  claim is_median(middle, steps)

  prove steps[at..].count(step => step < middle) == 0
  prove steps[..at + 1].count(step => step > middle) == 0
  count_join(steps[..at], steps[at..], step => step < middle)
  count_join(steps[..at + 1], steps[at + 1..], step => step > middle)
}
