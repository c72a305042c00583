// A model puts what it knows into a formula from another, if they agree on which symbols are
// constants.

import moments { Declaration, Formula, Model, Problem }
import ./helpers { expect_refused, model_with, needs, x_from_y }
import ./world { Symbol, names }

test "a fuller model finishes a formula that was made before it" {
  spread = model_with([]).variance("X")
  expect "{model_with([:mean("X", "2")]).evaluate(spread, [("E[X^2]", "5")])}" == "1"
}

test "a value isn't dropped from a formula that another model made" {
  spread = model_with([]).variance("X")
  expect "{model_with([:mean("X", "a")]).substitute(spread, [("E[X]", "2")])}" == "-4 + E[X^2]"

  // Here "E[X]" is read as the constant X, which the formula doesn't have.
  expect Model([:constants(["X"])]).substitute(spread, [("E[X]", "2")]) fails :not_random("X")
  expect Model([]).substitute(spread, []) fails :undeclared("X")
}

test "settled moments are put into a formula from another model" {
  spread = model_with([]).variance("X^3 + Y")
  expect needs(model_with([:normal("X", "0", "1")]).substitute(spread, []))
    == "E[X^3*Y], E[Y], E[Y^2]"
}

fn spread() -> Formula { Model([:constants(["T"]), :random(["X"])]).variance("T*X") }

const with_x: List<Declaration> = [:random(["X"]), :normal("X", "1", "1")]
const ten: List<(Text, Text)> = [("T", "10")]

test "a formula is refused if its constant is random in this model" {
  model = Model(with_x + [:random(["T"]), :normal("T", "10", "4"), :independent([["T"], ["X"]])])
  problem = Problem.random_as_constant("T")
  expect_refused(model, spread(), each([], ten), problem)
  expect "{problem}" == "T is random, where a constant is needed"
}

test "a formula is refused if this model doesn't declare its constant" {
  model = Model(each(with_x, []))
  problem = Problem.undeclared("T")
  expect_refused(model, spread(), each([], ten), problem)
  expect "{problem}" == "T isn't declared as random or as a constant"
}

test "a formula is finished by a model that has its constant" {
  expect "{Model(with_x + [:constants(["T"])]).evaluate(spread(), ten)}" == "100"
}

test "the first constant at fault is named, even if this model's moments would cancel it" {
  formula = Model([:constants(["S", "T"]), :random(["X"])]).mean("T*X + S*X")
  centered: List<Declaration> = [:random(["X", "T"]), :mean("X", "0")]
  expect_refused(Model(centered + [:constants(["S"])]), formula, [], :random_as_constant("T"))
  expect_refused(Model(centered), formula, [], :undeclared("S"))
}

test "a formula still rests on the independence of the model that made it" {
  formula = model_with([x_from_y]).mean("X*Y")
  expect "{formula}" == "E[X]*E[Y]"

  model =
    model_with([:normal("X", "1", "1"), :normal("Y", "2", "1"), :correlation("X", "Y", "0.5")])
  expect "{model.evaluate(formula, [])}" == "2"
  expect "{model.mean("X*Y")}" == "5/2"
}

type Role = constant | random | undeclared

// A random symbol may have a mean of 0, which makes the constants beside it drop out.
fn model_of(roles: [Role], is_centered: [Bool; 4]) -> Model {
  var declarations = List<Declaration>()
  for at, name in names {
    if roles[at] == :constant { declarations.push(:constants([name])) }
    if roles[at] != :random { continue }
    declarations.push(:random([name]))
    if is_centered[at] { declarations.push(:mean(name, "0")) }
  }

  Model(declarations)
}

fn role_of(name: Text, roles: [Role]) -> Role {
  roles[names.find(name) else panic("a formula has only these names")]
}

data Drawn {
  was_random: [Bool; 4],
  picks: [Symbol; 3],
  changes: [Role?; 4],
  is_centered: [Bool; 4],
  is_given: [Bool; 4],
}

fn Drawn.check(self) {
  before = @was_random.map(is_random => if is_random { Role.random } else { :constant })
  roles = List.filled_by(4, at => @changes[at] else before[at])
  p = @picks.map(pick => names[pick])
  formula = model_of(before, [false; 4]).mean("{p[0]}*{p[1]} + {p[2]}")
  model = model_of(roles, @is_centered)
  values: List<(Text, Text)> = [0, 1, 2, 3].filter(at => @is_given[at]).map(at => (names[at], "2"))

  strays = formula.constants().filter(name => role_of(name, roles) != :constant)
  if not strays.is_empty() {
    expect model.substitute(formula, values) fails problem and strays.has("{problem}".cut(' ').0)
    expect model.evaluate(formula, values) fails problem and strays.has("{problem}".cut(' ').0)
    return
  }

  usable = values.filter(value => role_of(value.0, roles) == :constant)
  returned = model.substitute(formula, usable) catch problem {
    expect problem is :not_random(name) | :undeclared(name)
      and role_of(name, before) == :random
      and role_of(name, roles) != :random
    return
  }

  expect returned.constants().all(name => role_of(name, roles) == :constant)
  expect model.mean("{returned}") == returned
}

test "a model returns only its own constants, or names one that isn't" (cases: [Drawn; 20]) {
  for drawn in cases { drawn.check() }
}
