// Words the results of a run. The scores and any trades come last, so that they stay on the screen.
import unicode
import ./dataset { ClassCounts }
import ./durations
import ./experiment { Experiment, FoldResult, Results, Trained }
import ./features { Feature }
import ./folds { Layout, Period }
import ./pace { UsualStep }
import ./profits { Tally }
import ./recording { Recording }
import ./scores { Scores }
import ./terms { Terms }
import ./trading { Ledger }

fn percent(share: F64) -> Text { "{(share * 100.0).to_fixed(1)}%" }

// A negative number keeps its minus sign even if it rounds to zero, as in a weight of -0.000.
fn signed(number: F64, places: Int) -> Text {
  "{if number < 0.0 { "-" } else { "+" }}{number.abs().to_fixed(places)}"
}

fn counted(count: Int, noun: Str) -> Text {
  "{count.with_commas()} {noun}{if count == 1 { "" } else { "s" }}"
}

// Returns an indented table, with labels in its first column and numbers in the rest.
fn grid(rows: [List<Text>]) -> Text {
  alignments = List.filled_by(rows[0].size, column => {
    if column == 0 { unicode.Align.left } else { unicode.Align.right }
  })

  unicode.format_table(rows, alignments).lines().map(line => "  {line}\n").join("")
}

pub fn describe_recording(recorded: Recording, period: Period) -> Text {
  snapshots = counted(recorded.snapshots.size, "snapshot")
  span = durations.format(period.length())
  var text = "{snapshots} over {span}, from {period.start} to {period.end}\n"
  if recorded.left_out > 0 {
    text.add("Left out {counted(recorded.left_out, "crossed or one-sided snapshot")}\n")
  }

  text
}

fn describe_step(step: UsualStep, layout: Layout) -> Text {
  usual = "the usual {durations.format(step.taken)} between snapshots"
  if step.taken == step.overall { return usual }
  stretch = durations.format(pace.first_stretch_length(layout))
  "{usual} in the first {stretch} ({durations.format(step.overall)} overall)"
}

fn heading(results: Results, asked: Experiment) -> Text {
  horizon = durations.format(asked.layout.horizon)
  training = durations.format(asked.layout.training)
  testing = durations.format(asked.layout.testing)
  max_age = durations.format(asked.max_age)
  moved = counted(results.row_count, "row")
  flat = results.flat_count.with_commas()
  var text = """
    Predicting the mid-price {horizon} ahead, from {features.names(asked.chosen).join(", ")}
    {counted(asked.layout.count, "fold")}, each with {training} of training and {testing} of testing

    """
  if asked.usual_step is some(step) {
    text.add("max_age=auto is {max_age}, ten times {describe_step(step, asked.layout)}\n")
  }

  text.add("The recording has {moved} with a move, and {flat} without, which aren't used\n")
  if results.stale_count > 0 {
    stale = counted(results.stale_count, "row")
    text.add("Left out {stale} where the book was more than {max_age} old (max_age)\n")
  }

  text
}

fn period_line(label: Str, period: Period, counts: ClassCounts) -> Text {
  classes = "{counts.up.with_commas()} up, {counts.down.with_commas()} down"
  "  {label}  {period.start} to {period.end}  {classes}\n"
}

// Has a column for each bin that any forecast fell in.
fn calibration(scored: Scores) -> Text {
  bins = scored.bins.filter(bin => bin.rows > 0)
  grid([
    ["forecast up"] + bins.map(bin => percent(bin.mean_chance())),
    ["went up"] + bins.map(bin => percent(bin.share_up())),
    ["test rows"] + bins.map(bin => bin.rows.with_commas()),
  ])
}

fn fold_details(number: Int, outcome: FoldResult, min_rows: Int) -> Text {
  ending = match outcome.trained {
    some(trained) => calibration(trained.scored)
    none => "  skipped: train and test each need {min_rows} up and {min_rows} down (min_rows)\n"
  }

  "Fold {number}\n"
    + period_line("train", outcome.fold.training, outcome.training)
    + period_line("test ", outcome.fold.testing, outcome.testing)
    + ending
}

// Returns a numbered table row for each fold. `cells` returns none for a fold that was skipped.
fn fold_rows<T>(by_fold: [T], cells: fn(T) -> List<Text>?) -> List<List<Text>> {
  List.filled_by(by_fold.size, index => ["{index + 1}"] + (cells(by_fold[index]) else ["skipped"]))
}

fn weight_cells(trained: Trained, chosen: [Feature]) -> List<Text> {
  weights = chosen.map(
    feature => trained.fitted.weight(feature).map(weight => signed(weight, 3)) else "constant"
  )
  [signed(trained.fitted.bias(), 3)] + weights
}

fn weights_table(outcomes: [FoldResult], chosen: [Feature]) -> Text {
  var rows: List<List<Text>> = [["fold", "bias"]]
  for feature in chosen { rows[0].push(feature.name) }
  rows.append(fold_rows(outcomes, outcome => weight_cells(try outcome.trained, chosen)))
  "Weights, in log-odds of up per standard deviation\n{grid(rows)}"
}

fn score_cells(scored: Scores, baseline: Scores) -> List<Text> {
  [
    percent(scored.hit_rate()),
    percent(baseline.hit_rate()),
    scored.log_loss().to_fixed(4),
    baseline.log_loss().to_fixed(4),
    percent(scored.calibration_error()),
  ]
}

fn scores_table(outcomes: [FoldResult]) -> Text {
  var scored = Scores {}, baseline = Scores {}, trained_count = 0, wins = 0
  for outcome in outcomes {
    trained = outcome.trained else continue
    scored.merge(trained.scored)
    baseline.merge(trained.baseline)
    trained_count += 1
    if beats_baseline(trained) { wins += 1 }
  }

  var rows: List<List<Text>> = [
    ["fold", "hit rate", "baseline", "log loss", "baseline", "calibration error"],
  ]
  rows.append(fold_rows(outcomes, outcome => {
    trained = try outcome.trained
    score_cells(trained.scored, trained.baseline)
  }))

  rows.push(["all"] + score_cells(scored, baseline))
  verdict =
    "beat the baseline's in {wins.with_commas()} of {counted(trained_count, "trained fold")}"
  "Scores on the test rows\n{grid(rows)}The model's log loss {verdict}.\n"
}

// A model with nothing to go on equals the baseline, and rounding mustn't make that a win. So a win
// has to be as large as the last digit that's printed.
fn beats_baseline(trained: Trained) -> Bool {
  trained.scored.log_loss() <= trained.baseline.log_loss() - 0.0001
}

pub fn describe_results(results: Results, asked: Experiment) -> Text {
  outcomes = results.fold_results
  var sections: List<Text> = [heading(results, asked)]
  for index, outcome in outcomes {
    sections.push(fold_details(index + 1, outcome, asked.min_rows))
  }

  if outcomes.any(outcome => outcome.trained is not none) {
    sections.push(weights_table(outcomes, asked.chosen))
    sections.push(scores_table(outcomes))
  } else {
    sections.push("Every fold was skipped. Try a longer horizon, longer windows or fewer folds.\n")
  }

  sections.join("\n")
}

// Unlike a weight, a trade's figure has no minus sign if it rounds to zero.
fn gain(basis_points: F64) -> Text {
  text = signed(basis_points, 4)
  if text == "-0.0000" { "+0.0000" } else { text }
}

fn trade_cells(tally: Tally) -> List<Text> {
  counts: List<Text> = [tally.buys.with_commas(), tally.sells.with_commas()]
  if tally.count() == 0 { return counts }
  counts + [
    percent(tally.share_won()),
    gain(tally.mean.move),
    tally.mean.spread.to_fixed(4),
    tally.mean.fee.to_fixed(4),
    gain(tally.mean.net),
    tally.margin().map(margin => margin.to_fixed(4)) else "-",
  ]
}

// Returns the section that follows the results, which is empty if no fold was trained.
pub fn describe_trades(ledger: Ledger, given: Terms) -> Text {
  if ledger.by_fold.all(tally => tally is none) { return "" }

  var rows: List<List<Text>> = [
    ["fold", "buys", "sells", "won", "move", "spread", "fee", "net", "margin"],
  ]
  rows.append(fold_rows(ledger.by_fold, tally => trade_cells(try tally)))
  rows.push(["all"] + trade_cells(ledger.all))

  threshold = terms.format_threshold(given.threshold)
  fee = terms.format_fee(given.fee)
  settings = "trade={threshold} fee={fee} delay={durations.format(given.delay)}"
  var text = "\nPaper trades, in basis points per trade ({settings})\n{grid(rows)}"
  if ledger.all.waits > 0 {
    waits = counted(ledger.all.waits, "trade")
    text.add("{waits} waited for a book (crossed, one-sided or past max_age)\n")
  }

  "{text}{ledger.all.verdict().sentence}\n"
}
