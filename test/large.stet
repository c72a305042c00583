// Runs large questions through the built package, and checks each answer against a closed form.

import moments { Declaration, Model }
import ./checks { check }
import ./models { group_variance, growth, numbered }

// Each symbol has the same mean and the same variance.
fn alike(names: [Text], mean: Str = "m", variance: Str = "v") -> List<Declaration> {
  var declarations: List<Declaration> = [:constants(["m", "v"]), :random(names)]
  for name in names {
    declarations.push(:mean(name, mean))
    declarations.push(:variance(name, variance))
  }

  declarations
}

fn independent_model(names: [Text], mean: Str = "m", variance: Str = "v") -> Model {
  var declarations = alike(names, mean, variance)
  declarations.push(:independent(names.map(name => List.filled(1, name))))
  Model(declarations)
}

fn independent_with(names: [Text], distribution: fn(Text) -> Declaration) -> Model {
  apart: List<Declaration> = [:random(names), :independent(names.map(name => List.filled(1, name)))]
  Model(apart + names.map(name => distribution(name)))
}

// Each symbol is normal (1, 1), and each two have a covariance of 0.5.
fn joint_model(names: [Text]) -> Model {
  var declarations: List<Declaration> = [:random(names), :jointly_normal(names)]
  for at, name in names {
    declarations.push(:normal(name, "1", "1"))
    for earlier in names[..at] { declarations.push(:covariance(earlier, name, "0.5")) }
  }

  Model(declarations)
}

fn check_distributions() {
  check("mean of a uniform's 100,000th power", "1/100001", () => {
    "{independent_with(["X"], name => :uniform(name, "0", "1")).mean("X^100000")}"
  })

  check("mean of a normal's 10,000th power", "true", () => {
    model = independent_with(["X"], name => :normal(name, "0", "1"))
    "{model.mean("X^10000") == model.mean(List.filled_by(5000, i => "{2 * i + 1}").join("*"))}"
  })

  check("mean of a 500th power of 2 normals", "true", () => {
    model = independent_with(["X", "Y"], name => :normal(name, "1", "1"))
    sum = independent_with(["S"], name => :normal(name, "2", "2"))
    "{model.mean("(X + Y)^500") == sum.mean("S^500")}"
  })

  check("variance of 5,000 uniform terms", "50/3", () => {
    names = numbered(5000)
    "{independent_with(names, name => :uniform(name, "-0.1", "0.1")).variance(names.join(" + "))}"
  })

  check("variance of 360 normal returns", "true", () => {
    names = numbered(360)
    model = independent_with(names, name => :normal(name, "0.05", "0.01"))
    "{model.variance(growth(names)) == model.mean("(89/80)^360 - (441/400)^360")}"
  })

  check("mean and variance of 8 jointly normal factors", "2025/16, 280854015/256", () => {
    names = numbered(8)
    model = joint_model(names)
    "{model.mean(names.join("*"))}, {model.variance(names.join("*"))}"
  })

  check("mean of a 100th power of 2 jointly normal terms", "true", () => {
    sum = independent_with(["S"], name => :normal(name, "2", "3"))
    "{joint_model(["X", "Y"]).mean("(X + Y)^100") == sum.mean("S^100")}"
  })

  check("variance of 300 jointly normal terms", "{300 + 300 * 299 / 2}", () => {
    names = numbered(300)
    "{joint_model(names).variance(names.join(" + "))}"
  })
}

fn variance_or_refused(count: Size, correlation: fn(Int, Int) -> Text) -> Text {
  group_variance(count, (i, j) => correlation(i, j)) catch :impossible_together(_) { "refused" }
}

// Like an estimate from data, this is small, irregular and has 17 digits.
fn noise(i: Int, j: Int) -> Text { "{(i * 7919 + j * 104_729).pow(2) % 9_999_991}123456789e-18" }

fn check_groups() {
  for (value, expected) in [("0.5", "1275"), ("-0.02", "1"), ("-1/49", "0"), ("-0.03", "refused")] {
    check("group of 50 with correlations of {value}", expected, () => {
      variance_or_refused(50, (_, _) => value)
    })
  }

  check("group of 50 whose last three are impossible", "refused", () => {
    variance_or_refused(50, (i, j) => if i >= 47 { "-0.6" } else { noise(i, j) })
  })

  check("group of 300 with irregular correlations", "true", () => {
    "{variance_or_refused(300, noise) != "refused"}"
  })
}

fn main() {
  check_distributions()
  check_groups()

  check("variance of 5,000 independent terms", "5000*v", () => {
    names = numbered(5000)
    "{independent_model(names).variance(names.join(" + "))}"
  })

  check("variance of 300 uncorrelated terms", "300*v", () => {
    names = numbered(300)
    var declarations = alike(names)
    declarations.push(:uncorrelated(names))
    "{Model(declarations).variance(names.join(" + "))}"
  })

  check("needs of 300 terms with nothing known", "{300 + 300 * 301 / 2}", () => {
    names = numbered(300)
    "{Model([:random(names)]).variance(names.join(" + ")).needs().size}"
  })

  check("mean of 1,000 independent factors", "m^1000", () => {
    names = numbered(1000)
    "{independent_model(names).mean(names.join("*"))}"
  })

  check("variance of 30 returns in constants", "true", () => {
    names = numbered(30)
    model = independent_model(names)
    "{model.variance(growth(names)) == model.mean("(v + (1+m)^2)^30 - (1+m)^60")}"
  })

  check("variance of 360 returns in numbers", "true", () => {
    names = numbered(360)
    model = independent_model(names, "0.05", "0.01")
    "{model.variance(growth(names)) == model.mean("(89/80)^360 - (441/400)^360")}"
  })

  check("variance of 199 deposits, each compounded", "true", () => {
    names = numbered(199)
    var balance = "0"
    for name in names { balance = "({balance} + 1)*(1 + {name})" }

    // After n deposits the mean is n, and the next adds (n + 1)^2 to twice the variance.
    var expected = "0"
    for n in 0..names.size { expected.add(" + 2^{names.size - 1 - n}*{n + 1}^2") }
    model = independent_model(names, "0", "1")
    "{model.variance(balance) == model.mean(expected)}"
  })

  check("values for 300 symbols and all their pairs", "300", () => {
    names = numbered(300)
    model = Model([:random(names)])
    spread = model.variance(names.join(" + "))
    values: List<(Text, Text)> =
      spread.needs().map(moment => ("{moment}", if moment.powers()[0].1 == 2 { "2" } else { "1" }))
    "{model.evaluate(spread, values)}"
  })

  check("needs of a 12th power of 6 terms", "6188", () => {
    names = numbered(6)
    "{Model([:random(names)]).mean("({names.join(" + ")})^12").needs().size}"
  })

  check("needs of a 6th power's variance", "{6188 + 462}", () => {
    names = numbered(6)
    "{Model([:random(names)]).variance("({names.join(" + ")})^6").needs().size}"
  })

  check("needs of a 923rd power of 2 terms", "924", () => {
    "{Model([:random(["X", "Y"])]).mean("(X + Y)^923").needs().size}"
  })

  check("mean nested 200 deep", "m", () => {
    "{independent_model(["X"]).mean("E[0 + 1*-".repeat(200) + "X" + "]^1".repeat(200))}"
  })
}
