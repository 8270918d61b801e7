// Puts features on one scale: standard deviations from the mean of the rows that it was fitted to.
import ./dataset { Row }
import ./features { Feature, FeatureVector }

// A feature that wasn't chosen, or that never varied, has a factor of 0, so no model can use it.
pub type Scaling { mean: FeatureVector, factor: FeatureVector }

pub fn Scaling.fit(rows: [Row], chosen: [Feature]) -> Scaling {
  // This is Welford's method, which gives a constant feature a variance of exactly 0.
  var mean = FeatureVector {}, squares = FeatureVector {}
  for index, row in rows {
    deviation = row.features - mean
    mean += deviation / F64(index + 1)
    squares += deviation * (row.features - mean)
  }

  factor = FeatureVector.of(feature => {
    standard_deviation = (squares.get(feature) / F64(rows.size)).sqrt()
    is_used = chosen.has(feature) and standard_deviation > feature.noise()
    if is_used { 1.0 / standard_deviation } else { 0.0 }
  })

  Scaling { mean, factor }
}

pub fn Scaling.apply(self, raw: FeatureVector) -> FeatureVector { (raw - @mean) * @factor }

pub fn Scaling.is_used(self, feature: Feature) -> Bool { @factor.get(feature) != 0.0 }
