// How a model's weights are shown.
import server/scenarios
import ../main { header, run_on }

test "an imbalance that never varies is constant, though its sizes round differently"
    with scenarios {
  var text = "{header}"
  for second in 0..802 {
    text.add("{second * 1000},{if second % 2 == 0 { "100,101,3,1" } else { "101,102,0.3,0.1" }}\n")
  }

  printed = run_on([("steady.csv", text)], "features=imb1 horizon=1s").stdout
  expect printed.count("constant") == 5
  expect printed.contains("in 0 of 5 trained folds")
}
