// Takes a chance of up, and the move that followed, for each row.
fn scores_of(rows: [(F64, Move)]) -> Scores {
  var tally = Scores {}
  for (chance, move) in rows {
    tally.add(Forecast { log_odds: (chance / (1.0 - chance)).ln() }, move)
  }

  tally
}

const worked: [(F64, Move); 4] = [(0.82, :up), (0.88, :down), (0.25, :down), (0.5, :up)]

test "a worked example" {
  tally = scores_of(worked)
  expect tally.hit_rate() == 0.75
  expect tally.log_loss().is_near(-F64.ln(0.82 * 0.12 * 0.75 * 0.5) / 4.0, 1e-12)
  expect tally.bins.map(bin => bin.rows) == [0, 0, 1, 0, 0, 1, 0, 0, 2, 0]
  expect tally.bins[8].mean_chance().is_near(0.85, 1e-12)
  expect tally.bins[8].share_up() == 0.5
  expect tally.calibration_error().is_near((2.0 * 0.35 + 0.25 + 0.5) / 4.0, 1e-12)
}

test "merged scores are those of all the rows" {
  split = each(0..=4)
  var merged = scores_of(worked[..split])
  merged.merge(scores_of(worked[split..]))

  whole = scores_of(worked)
  expect merged.hit_rate() == whole.hit_rate()
  expect merged.bins.map(bin => bin.rows) == whole.bins.map(bin => bin.rows)
  expect merged.log_loss().is_near(whole.log_loss(), 1e-12)
  expect merged.calibration_error().is_near(whole.calibration_error(), 1e-12)
}

test "forecasts that round to certainty land in the end bins" {
  var tally = Scores {}
  tally.add(Forecast { log_odds: 900.0 }, :down)
  tally.add(Forecast { log_odds: -900.0 }, :down)
  expect tally.bins[0].rows == 1 and tally.bins[9].rows == 1
  expect tally.log_loss() == 450.0
}
