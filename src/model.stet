// Logistic regression, trained by Newton's method. Imbalances at nearby depths are almost the same
// feature, so gradient descent would need hundreds of passes over the rows, where this needs a few.
import ./dataset { Move, Row }
import ./features { Feature, FeatureVector, feature_count }
import ./scaling { Scaling }

// Training minimizes the rows' total log loss, plus half of this times each squared weight other
// than the bias. That keeps weights finite when the features separate the classes perfectly.
const ridge = 1.0

// Training stops when a full step would take less than this off the mean log loss.
const tolerance = 1e-12

data Weights { bias: F64 = 0.0, slopes: FeatureVector = FeatureVector {} }
Weights is vector

fn Weights.dot(self, other: Weights) -> F64 { @bias * other.bias + @slopes.dot(other.slopes) }

// Returns what the weights multiply for a row, in which the bias's part is 1.
fn inputs(scale: Scaling, raw: FeatureVector) -> Weights {
  Weights { bias: 1.0, slopes: scale.apply(raw) }
}

// A forecast that the next move is up. It's kept as log-odds, since a probability would round to 0
// or 1 and make the log loss infinite.
pub data Forecast { log_odds: F64 }

pub fn Forecast.chance_of_up(self) -> F64 { 1.0 / (1.0 + (-@log_odds).exp()) }

pub fn Forecast.chance_of_down(self) -> F64 { 1.0 / (1.0 + @log_odds.exp()) }

// An even chance counts as a call of up.
pub fn Forecast.call(self) -> Move {
  if @log_odds >= 0.0 { :up } else { :down }
}

pub fn Forecast.log_loss(self, move: Move) -> F64 {
  against = if move == :up { -@log_odds } else { @log_odds }
  max(against, 0.0) + (-against.abs()).exp().log1p()
}

// The matrix of the loss's second derivatives, by its rows.
data Curvature { bias: Weights, slopes: [Weights; feature_count] }

fn Curvature.apply(self, direction: Weights) -> Weights {
  Weights {
    bias: @bias.dot(direction),
    slopes: FeatureVector.of(feature => @slopes[Int(feature)].dot(direction)),
  }
}

// Returns the x for which `apply(x)` is `target`, by conjugate gradients. Exact arithmetic would
// need one round for each weight, and the extra rounds make up for rounding.
fn Curvature.solve(self, target: Weights) -> Weights {
  var solution = Weights {}, residual = target, direction = target
  for _ in 0..4 * (feature_count + 1) {
    remaining = residual.dot(residual)
    if remaining <= 1e-24 * target.dot(target) { break }
    bent = @apply(direction)
    distance = remaining / direction.dot(bent)
    solution += direction * distance
    residual -= bent * distance
    direction = residual + direction * (residual.dot(residual) / remaining)
  }

  solution
}

// The training loss at some weights, with its derivatives.
data Position { weights: Weights, loss: F64, gradient: Weights, curvature: Curvature }

fn measure(rows: [Row], scale: Scaling, weights: Weights) -> Position {
  var loss = ridge * weights.slopes.dot(weights.slopes) / 2.0
  var gradient = Weights { slopes: weights.slopes * ridge }
  var curvature = Curvature { bias: Weights {}, slopes: [Weights {}; feature_count] }
  for index in 0..feature_count { curvature.slopes[index].slopes.values[index] = ridge }

  for row in rows {
    input = inputs(scale, row.features)
    forecast = Forecast { log_odds: weights.dot(input) }
    chance = forecast.chance_of_up()
    loss += forecast.log_loss(row.move)
    gradient += input * (if row.move == :up { chance - 1.0 } else { chance })

    weighted = input * (chance * (1.0 - chance))
    curvature.bias += weighted
    for index in 0..feature_count {
      curvature.slopes[index] += weighted * input.slopes.values[index]
    }
  }

  Position { weights, loss, gradient, curvature }
}

// Returns a position with a lower loss, or none if `from` is the lowest. A full step can overshoot,
// so it's halved until it helps, or is too small to matter.
fn improve(rows: [Row], scale: Scaling, from: Position) -> Position? {
  var step = from.curvature.solve(from.gradient)
  while step.dot(from.gradient) / 2.0 > tolerance * F64(rows.size) {
    next = measure(rows, scale, from.weights - step)
    if next.loss < from.loss { return next }
    step = step / 2.0
  }

  none
}

// A model carries the scaling that it was trained with, so test rows are never scaled another way.
pub type Model { scale: Scaling, weights: Weights }

pub fn train(rows: [Row], chosen: [Feature]) -> Model {
  scale = Scaling.fit(rows, chosen)
  var position = measure(rows, scale, Weights {})
  while improve(rows, scale, position) is some(next) { position = next }
  Model { scale, weights: position.weights }
}

pub fn Model.forecast(self, raw: FeatureVector) -> Forecast {
  Forecast { log_odds: @weights.dot(inputs(@scale, raw)) }
}

pub fn Model.bias(self) -> F64 { @weights.bias }

// Returns the log-odds that one standard deviation adds, or none if the feature wasn't used.
pub fn Model.weight(self, feature: Feature) -> F64? {
  if @scale.is_used(feature) { @weights.slopes.get(feature) } else { none }
}
