import random
import ./samples { row_with }

test "a forecast's chance and log loss agree, and stay finite at the extremes" {
  forecast = Forecast { log_odds: F64.ln(3.0) }
  expect forecast.chance_of_up().is_near(0.75, 1e-12)
  expect forecast.log_loss(:up).is_near(-F64.ln(0.75), 1e-12)
  expect forecast.log_loss(:down).is_near(-F64.ln(0.25), 1e-12)

  certain = Forecast { log_odds: -5000.0 }
  expect certain.chance_of_up() == 0.0
  expect certain.log_loss(:up) == 5000.0
}

test "training finds the weights that made the rows" {
  var rng = random.new(1)
  rows = List.filled_by(20_000, _ => {
    imb1 = rng.normal()
    flow = rng.normal()
    is_up = rng.chance(1.0 / (1.0 + F64.exp(-(0.3 + 1.2 * imb1 - 0.5 * flow))))
    row_with(if is_up { :up } else { :down }, rng.float(), imb1, 1000.0 * flow + 50.0)
  })

  trained = train(rows, [:spread, :imb1, :flow])
  expect trained.bias().is_near(0.3, 0.05)
  expect trained.weight(:spread) is some(spread) and spread.is_near(0.0, 0.05)
  expect trained.weight(:imb1) is some(imb1) and imb1.is_near(1.2, 0.05)
  expect trained.weight(:flow) is some(flow) and flow.is_near(-0.5, 0.05)
}

test "with nothing to go on, the model forecasts the share of ups" {
  rows = [row_with(:up, flow: 1.0), row_with(:up), row_with(:up), row_with(:down, flow: 9.0)]
  trained = train(rows, [:spread])
  expect trained.weight(:spread) is none and trained.weight(:flow) is none
  expect trained.forecast(rows[3].features).chance_of_up().is_near(0.75, 1e-6)
}

test "twin features that separate the classes share a finite weight" {
  rows = List.filled_by(1000, index => {
    move: Move = if index < 500 { :down } else { :up }
    row_with(move, imb1: F64(index), flow: F64(index))
  })

  trained = train(rows, [:imb1, :flow])
  expect rows.all(row => trained.forecast(row.features).call() == row.move)
  expect trained.weight(:imb1) is some(imb1)
    and trained.weight(:flow) is some(flow)
    and imb1 < 20.0
    and imb1.is_near(flow, 1e-6)
}

test "a step that overshoots is shortened until it helps" {
  rows = List.filled_by(100, index => row_with(if index % 2 == 0 { :up } else { :down }))
  scale = Scaling.fit(rows, [])
  from = measure(rows, scale, Weights { bias: 5.0 })
  full_step = from.curvature.solve(from.gradient)
  expect measure(rows, scale, from.weights - full_step).loss > from.loss
  expect improve(rows, scale, from) is some(next) and next.loss < from.loss
}

// The training loss, from its textbook definition.
fn plain_loss(rows: [Row], scale: Scaling, weights: Weights) -> F64 {
  var total = Feature.all.sum(feature => weights.slopes.get(feature).powi(2)) / 2.0
  for row in rows {
    scaled = scale.apply(row.features)
    log_odds = weights.bias + Feature.all.sum(each => weights.slopes.get(each) * scaled.get(each))
    chance = log_odds.exp() / (1.0 + log_odds.exp())
    total -= F64.ln(if row.move == :up { chance } else { 1.0 - chance })
  }

  total
}

test "no nudge to a trained weight lowers the loss" (drawn: List<(Move, i32, i8, i8)>) {
  // A fold is only trained if it has both classes.
  rows = [row_with(:up), row_with(:down)]
    + drawn.map(((move, a, b, c)) => row_with(move, F64(a), F64(b), F64(c)))
  trained = train(rows, Feature.all)
  best = plain_loss(rows, trained.scale, trained.weights)

  var nudges: List<Weights> = [Weights { bias: 0.001 }]
  for nudged in Feature.all {
    nudges.push(Weights {
      slopes: FeatureVector.of(each => if each == nudged { 0.001 } else { 0.0 }),
    })
  }

  for nudge in nudges {
    expect plain_loss(rows, trained.scale, trained.weights + nudge) > best
    expect plain_loss(rows, trained.scale, trained.weights - nudge) > best
  }
}
