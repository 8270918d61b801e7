fn seconds(start: Int, end: Int) -> Period {
  Period { start: Moment.from_seconds(start), end: Moment.from_seconds(end) }
}

const two_folds = Layout { horizon: 5s, training: 30s, testing: 10s, count: 2 }

test "the test periods run up to the end of the recording" {
  expect plan(seconds(0, 100), two_folds) == [
    Fold { training: seconds(45, 75), testing: seconds(80, 90) },
    Fold { training: seconds(55, 85), testing: seconds(90, 100) },
  ]
}

test "a recording has to hold the training period, the gap and every test period" {
  expect plan(seconds(0, 55), two_folds) is not none
  expect plan(seconds(0, 54), two_folds) is none
  expect plan(seconds(7, 7), two_folds) is none
}

test "huge settings don't fit, and don't overflow" {
  forever = Duration.from_seconds(Int.max_value())
  expect plan(seconds(0, 100), Layout { ..two_folds, count: Int.max_value() }) is none
  expect plan(seconds(0, 100), Layout { ..two_folds, horizon: forever, training: forever }) is none
}

type Small = Int where 1 <= it <= 6

test "no moment is tested twice" (testing: Small, count: Small, second: u8) {
  layout = Layout { ..two_folds, testing: Duration.from_seconds(testing), count }
  folds = plan(seconds(0, 100), layout) else panic("these layouts need 71 seconds at most")
  expected = if 100 - testing * count <= second < 100 { 1 } else { 0 }
  expect folds.count(fold => fold.testing.has(Moment.from_seconds(second))) == expected
}
