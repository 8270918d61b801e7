import ./samples { row_with }

test "a feature is measured in standard deviations from the fitted rows' mean" {
  scale = Scaling.fit([row_with(:up, spread: 1.0), row_with(:up, spread: 5.0)], [:spread])
  expect scale.apply(row_with(:up, spread: 3.0).features).get(:spread) == 0.0
  expect scale.apply(row_with(:up, spread: 9.0).features).get(:spread) == 3.0
}

test "a feature that's constant or wasn't chosen is always 0" {
  rows = List.filled_by(1000, index => row_with(:up, spread: 0.1, flow: F64(index)))
  scale = Scaling.fit(rows, [:spread])
  expect scale.apply(row_with(:up, spread: 7.0, flow: 7.0).features) == FeatureVector {}
  expect not scale.is_used(:spread) and not scale.is_used(:flow)
}
