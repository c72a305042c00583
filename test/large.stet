// Runs large questions through the built package, and checks each answer against a closed form.

import moments { Declaration, Model }

data WrongAnswer { question: Text, answer: Text }

fn check(question: Str, expected: Str, work: fn() -> Text fails moments.Problem) {
  start = Clock.monotonic()
  answer = work()
  if answer != expected { fail WrongAnswer { question, answer } }
  Console.print("{question}: {Clock.monotonic() - start}")
}

fn numbered(count: Size) -> List<Text> { List.filled_by(count, index => "X{index}") }

// Each symbol has the mean m and the variance v.
fn alike(names: [Text]) -> List<Declaration> {
  var declarations: List<Declaration> = [:constants(["m", "v"]), :random(names)]
  for name in names {
    declarations.push(:mean(name, "m"))
    declarations.push(:variance(name, "v"))
  }

  declarations
}

fn independent_model(names: [Text]) -> Model {
  var declarations = alike(names)
  declarations.push(:independent(names.map(name => List.filled(1, name))))
  Model(declarations)
}

fn main() {
  check("variance of 5,000 independent terms", "5000*v", () => {
    names = numbered(5000)
    "{independent_model(names).variance(names.join(" + "))}"
  })

  check("variance of 300 uncorrelated terms", "300*v", () => {
    names = numbered(300)
    var declarations = alike(names)
    declarations.push(:uncorrelated(names))
    "{Model(declarations).variance(names.join(" + "))}"
  })

  check("needs of 300 terms with nothing known", "{300 + 300 * 301 / 2}", () => {
    names = numbered(300)
    "{Model([:random(names)]).variance(names.join(" + ")).needs().size}"
  })

  check("mean of 1,000 independent factors", "m^1000", () => {
    names = numbered(1000)
    "{independent_model(names).mean(names.join("*"))}"
  })

  check("needs of a 12th power of 6 terms", "6188", () => {
    names = numbered(6)
    "{Model([:random(names)]).mean("({names.join(" + ")})^12").needs().size}"
  })

  check("needs of a 6th power's variance", "{6188 + 462}", () => {
    names = numbered(6)
    "{Model([:random(names)]).variance("({names.join(" + ")})^6").needs().size}"
  })

  check("needs of a 923rd power of 2 terms", "924", () => {
    "{Model([:random(["X", "Y"])]).mean("(X + Y)^923").needs().size}"
  })

  check("mean nested 200 deep", "m", () => {
    "{independent_model(["X"]).mean("E[0 + 1*-".repeat(200) + "X" + "]^1".repeat(200))}"
  })
}
