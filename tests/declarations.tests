// Whatever a model accepts, it has to use. Counting can't show that, since it supplies any moment
// that a formula asks for, even one that was declared.

import moments { Declaration, Model }
import ./helpers { mean }
import ./world { Topic, World, names, product_text }

type Powers = List<(Text, Int)>

// Every product of W, X, Y and Z whose exponents are at most 2.
fn all_products() -> List<Powers> {
  List.filled_by(80, code => {
    List.filled_by(4, i => (names[i], (code + 1) / 3.pow(i) % 3)).filter(power => power.1 > 0)
  })
}

// Centers each symbol of a product such as "X^2*Y^1".
fn centered(product: Str) -> Text {
  product.split('*')
    .map(power => {
      (name, exponent) = power.cut('^')
      "({name} - E[{name}])^{exponent else "1"}"
    })
    .join("*")
}

// Returns a question that a declaration answers, and that answer.
fn question_and_answer(declaration: Declaration) -> (Text, Text)? {
  match declaration {
    :constants(_) | :random(_) | :independent(_) | :jointly_normal(_) => none
    :mean(product, value) => (product, value)
    :variance(name, value) => ("Var[{name}]", value)
    :covariance(left, right, value) => ("Cov[{left}, {right}]", value)
    :correlation(x, y, value) => ("Cov[{x}, {y}]^2", "({value})^2*Var[{x}]*Var[{y}]")
    :central_moment(product, value) => (centered(product), value)
    :uncorrelated(pair) => ("Cov[{pair.join(", ")}]", "0")
    :normal(name, _, value) => ("Var[{name}]", value)
    :uniform(name, low, high) => (name, "({low} + {high})/2")
    :triangular(name, low, peak, high) => (name, "({low} + {peak} + {high})/3")
    :table(name, rows) => (name, rows.map(row => "({row.0})*({row.1})").join(" + "))
  }
}

fn is_split_by(declaration: Declaration, powers: Powers) -> Bool {
  :independent(groups) = declaration else return false
  held = groups.map(group => powers.count(power => group.has(power.0)))
  held.sum() == powers.size and not held.has(powers.size)
}

fn expect_all_used(declarations: [Declaration]) {
  model = Model(declarations)
  for (question, answer) in declarations.filter_map(question_and_answer) {
    expect model.mean(question) == model.mean(answer)
  }

  // A moment that's asked for is really open: it isn't known, and it can't be split.
  for moment in model.mean(all_products().map(product_text).join(" + ")).needs() {
    expect model.mean("{moment}").needs() == [moment]
    expect not declarations.any(declaration => is_split_by(declaration, moment.powers()))
  }
}

test "a model repeats all that it was told" (world: World, topics: [Topic; 10]) {
  expect_all_used(world.declarations(topics))
}

test "the order of the declarations doesn't matter" (world: World, topics: [Topic; 10]) {
  declarations = world.declarations(topics)
  everything = all_products().map(product_text).join(" + ")
  expect Model(declarations.reversed()).mean(everything) == Model(declarations).mean(everything)
}

fn moment_of(powers: Powers, is_central: Bool, value: Str) -> Declaration {
  product = product_text(powers)
  if is_central { :central_moment(product, value) } else { :mean(product, value) }
}

const symbols: List<Declaration> = [:random(names), :constants(["a"])]

test "a declared moment of any shape is used, and is no longer asked for" {
  is_central = each(false, true)
  for powers in all_products() {
    if is_central and powers.sum(power => power.1) == 1 { continue }
    declarations = symbols + [moment_of(powers, is_central, "a")]
    expect_all_used(declarations)
    expect Model(declarations).mean(product_text(powers)).needs().all(it => it.powers() != powers)
  }
}

test "a moment of three symbols finishes a formula" {
  expect mean("2*X*Y*Z", [:mean("Z*Y*X", "a")]) == "2*a"

  means: List<Declaration> = [:mean("X", "0"), :mean("Y", "0"), :mean("Z", "0")]
  expect mean("2*X*Y*Z", means + [Declaration.central_moment("X*Y*Z", "a")]) == "2*a"
}

test "a moment of any shape is refused a second value" {
  is_central = each(false, true)
  (first, second) = each(("1", "2"), ("0", "a"), ("a", "0"), ("a", "a + 1e-30"))
  for powers in all_products() {
    twice = [moment_of(powers, is_central, first), moment_of(powers.reversed(), is_central, second)]
    expect Model(symbols + twice) fails :conflict(_)
  }
}

// With all the lower moments known, each of these two settles the other.
test "a raw and a central moment have to agree" (world: World, pick: u8, is_central: Bool) {
  products = all_products()
  raw = products.map(powers => moment_of(powers, false, world.moment(powers, false)))
  powers = products[Int(pick) % products.size]
  value = world.moment(powers, is_central)
  expect Model(symbols + raw + [moment_of(powers, is_central, value)]) succeeds

  wrong = [moment_of(powers, is_central, "{value} + 1")]
  expect Model(symbols + raw + wrong) fails :conflict(_)
  expect Model(symbols + wrong + raw) fails :conflict(_)
}

test "a moment of any shape has to agree with independence" {
  independent = symbols
    + [Declaration.independent(names.map(name => List.filled(1, name)))]
    + names.flat_map(name => [Declaration.mean(name, "2"), :mean("{name}^2", "5")])

  for powers in all_products() {
    value = 2.pow(powers.count(power => power.1 == 1)) * 5.pow(powers.count(power => power.1 == 2))
    expect Model(independent + [moment_of(powers, false, "{value}")]) succeeds
    expect Model(independent + [moment_of(powers, false, "{value + 1}")]) fails :conflict(_)
  }
}

// The proofs take the product that's read from a declaration on trust.
test "a declaration is about the very moment that it writes, however high its powers" (
  exponents: [u32; 4],
) {
  product = product_text(List.filled_by(4, i => (names[i], Int(exponents[i]) + 1)))
  model = Model(symbols + [Declaration.mean(product, "a")])
  expect model.mean(product) == model.mean("a")
}
