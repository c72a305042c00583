// The cost of a job: a fixed fee, hours at an uncertain rate, and materials.

import moments { Declaration, Model }

fn main() {
  cost = "fee + Hours*Rate + Materials"

  // Long jobs use more materials, so those two share a group. The rate is independent of both.
  known: List<Declaration> = [
    :constants(["fee", "h", "s"]),
    :random(["Hours", "Rate", "Materials"]),
    :independent([["Hours", "Materials"], ["Rate"]]),
    :mean("Hours", "h"),
    :variance("Hours", "s^2"),
    :mean("Rate", "50"),
    :variance("Rate", "25"),
    :mean("Materials", "200"),
    :variance("Materials", "900"),
  ]

  model = Model(known)
  Console.print("mean: {model.mean(cost)}")
  spread = model.variance(cost)
  Console.print("variance: {spread}")
  for moment in spread.needs() { Console.print("still needs: {moment}") }

  // A correlation of 0.5 between hours and materials is enough to finish it.
  fuller = Model(known + [Declaration.covariance("Hours", "Materials", "0.5 * s * 30")])
  finished = fuller.variance(cost)
  Console.print("finished: {finished}")
  Console.print("for 10 ± 1.5 hours: {fuller.evaluate(finished, [("h", "10"), ("s", "1.5")])}")
}
