// Refuses moments and parameters that no distribution has.

part proofs/condition

import ./correlation { Correlation }
import ./fact { Fact, centered_text }
import ./group
import ./knowledge { Knowledge }
import ./margin { Margin }
import ./monomial { Monomial, Variable }
import ./polynomial { Polynomial }
import ./problem { Problem }
import ./product { Product }
import ./proofs/averages
import ./proofs/bounds
import ./rational { Rational }
import ./spec/world { Point, World, covariance_of }
import ./substitution { Replacements, are_true_values, number_given }

// Something that's true of every distribution. Each text names the quantity whose statistic it is.
type Condition =
  // A variance isn't negative.
  | variance(Text, Polynomial)
  // The average of a square isn't negative.
  | mean_square(Text, Polynomial)
  // The square of a covariance is at most the product of the two variances.
  | covariance(Spread, Spread, Polynomial)
  // A distribution's parameter, or a correlation, is within its bounds.
  | margin(Margin)

data Spread { name: Text, variance: Polynomial }

fn Condition.variables(self) -> List<Variable> {
  match self {
    :variance(_, value) | :mean_square(_, value) => value.variables()
    :covariance(left, right, value) =>
      left.variance.variables() + right.variance.variables() + value.variables()
    :margin(margin) => margin.amount.variables()
  }
}

// Returns what's wrong, given some values. Nothing is, unless each statistic comes out as a number.
fn Condition.fault(self, values: Replacements) -> Problem? {
  claim if succeeds and result is not none {
    every point: Point { not (are_true_values(values, point) and @holds_at(point)) }
  }

  match self {
    :variance(of, value) => {
      variance = try number_given(value, values)
      if variance.is_negative() { :negative_variance(of) } else { none }
    }
    :mean_square(square, value) => {
      mean = try number_given(value, values)
      if mean.is_negative() { :negative_square(square) } else { none }
    }
    :covariance(left, right, value) => {
      (x, y) = (try number_given(left.variance, values), try number_given(right.variance, values))
      covariance = try number_given(value, values)

      // A negative variance has a condition of its own, which names the real fault.
      if x.is_negative() or y.is_negative() { return none }
      slack = x.mul(y).add(covariance.mul(covariance).neg())
      if slack.is_negative() { :covariance_too_large(left.name, right.name) } else { none }
    }
    :margin(margin) => {
      amount = try number_given(margin.amount, values)
      if amount.is_negative() { margin.problem } else { none }
    }
  }
}

// The conditions on a model's declarations that values could still break. `using` has the places
// of those that each constant or unknown moment is in, so that a call on a large model only checks
// what its own values reach. `groups_using` does that for the jointly normal groups that couldn't
// be checked yet. It goes by just one unknown statistic of each, since a check needs them all.
pub type Conditions {
  open: List<Condition>,
  using: Map<Variable, List<Size>>,
  groups_using: Map<Variable, List<Size>>,
}

pub fn Conditions.new() -> Conditions { Conditions { open: [], using: Map(), groups_using: Map() } }

// Takes in the distributions and the facts, all of which `knowledge` has learned. Returns what
// makes them impossible.
pub fn Conditions.add_declared(edit self, facts: [Fact], knowledge: Knowledge) -> Problem? {
  proved require @follow_from(knowledge)
  claim @follow_from(knowledge)

  // Moments that some real distribution has are never refused.
  claim if succeeds and result is not none {
    every point: Point { not (point.world.is_real() and knowledge.fits(point.world)) }
  }

  for declared in knowledge.correlations {
    if @add(correlation_conditions(declared, knowledge), knowledge) is some(problem) {
      return problem
    }
  }

  for name, _ in knowledge.distributions.by_symbol {
    if @add(parameter_conditions(name, knowledge), knowledge) is some(problem) { return problem }

    // These can come out as numbers where the parameters don't.
    squares = moment_conditions(Product<Text>.of(name, 2), knowledge)
    if @add(squares, knowledge) is some(problem) { return problem }
  }

  for fact in facts {
    if @add(fact_conditions(fact, knowledge), knowledge) is some(problem) { return problem }
  }

  // Groups come last, since a fault in one symbol or one pair says more.
  for place, members in knowledge.distributions.groups {
    match group.check(members.keys(), Map(), knowledge) {
      :possible => {}
      :impossible(problem) => return problem
      :unknown(statistic) => {
        for variable in statistic.variables() {
          @groups_using.get_or_insert(variable, []).push(place)
        }
      }
    }
  }

  none
}

// Returns what's wrong with some conditions already, and keeps those that values could still break.
fn Conditions.add(edit self, take conditions: List<Condition>, knowledge: Knowledge) -> Problem? {
  proved require @follow_from(knowledge), follow_from(conditions, knowledge)
  claim @follow_from(knowledge)
  claim if succeeds and result is not none {
    every point: Point { not (point.world.is_real() and knowledge.fits(point.world)) }
  }

  for condition in take conditions {
    if condition.fault(Map()) is some(problem) { return problem }
    variables = condition.variables()
    if variables.is_empty() { continue }
    for variable in variables { @using.get_or_insert(variable, []).push(@open.size) }
    @open.push(condition)
  }

  none
}

// Returns what makes the declared or the given moments impossible, once these values are put in.
pub fn Conditions.fault(self, values: Replacements, knowledge: Knowledge) -> Problem? {
  proved require @follow_from(knowledge)

  // Nor are values that some real distribution has.
  claim if succeeds and result is not none {
    every point: Point {
      not (point.world.is_real() and knowledge.fits(point.world) and are_true_values(values, point))
    }
  }

  var reached = Set<Size>(), reached_groups = Set<Size>()
  for variable, _ in values {
    if @using.get(variable) is some(places) { reached.extend(places) }
    if @groups_using.get(variable) is some(places) { reached_groups.extend(places) }
    :moment(given) = variable else continue
    for condition in moment_conditions(given.product, knowledge) {
      if condition.fault(values) is some(problem) { return problem }
    }
  }

  for place in reached {
    if @open[place].fault(values) is some(problem) { return problem }
  }

  for place in reached_groups {
    names = knowledge.distributions.groups[place].keys()
    if group.check(names, values, knowledge) is :impossible(problem) { return problem }
  }

  none
}

fn correlation_conditions(declared: Correlation, knowledge: Knowledge) -> List<Condition> {
  proved require every world: World {
    if knowledge.fits(world) { declared.is_bounded_in(world) }
  }

  claim follow_from(result, knowledge)

  declared.margins().map(margin => Condition.margin(margin))
}

fn parameter_conditions(name: Text, knowledge: Knowledge) -> List<Condition> {
  claim follow_from(result, knowledge)

  distribution = knowledge.distributions.by_symbol[name]
  prove every point: Point {
    if knowledge.fits(point.world) { distribution.at(point).is_possible() }
  } by {
    // A world has a distribution only if its parameters are possible there.
    knowledge.distributions.give_shape(name, point)
  }

  distribution.margins(name).map(margin => Condition.margin(margin))
}

// A central moment is checked in its own terms, as well as by the raw moment that it settles.
fn fact_conditions(fact: Fact, knowledge: Knowledge) -> List<Condition> {
  claim if succeeds { follow_from(result, knowledge) }

  raw = moment_conditions(fact.product, knowledge)

  // A second central moment is a variance or a covariance, which is there already.
  if not fact.is_central or fact.product.degree() == 2 { return raw }
  root = fact.product.square_root() else return raw
  raw + square_conditions(
    knowledge.centered(root),
    centered_text(root),
    centered_text(fact.product),
    knowledge,
  )
}

// Returns the conditions that apply once this product's raw moment is settled or given.
fn moment_conditions(product: Product<Text>, knowledge: Knowledge) -> List<Condition> {
  claim if succeeds { follow_from(result, knowledge) }

  if product.factors is [x, y] and product.degree() == 2 {
    return pair_conditions(x.base, y.base, knowledge)
  }

  root = product.square_root() else return []
  base = Polynomial.of(Monomial { random: root }, Rational.from_int(1))
  square_conditions(base, "{root}", "{product}", knowledge)
}

fn square_conditions(
  base: Polynomial,
  base_text: Str,
  square_text: Str,
  knowledge: Knowledge,
) -> List<Condition> {
  claim if succeeds { follow_from(result, knowledge) }

  square = base.mul(base)
  proof square_is_bounded(base, square)
  [
    :variance(base_text, knowledge.covariance(base, base)),
    :mean_square(square_text, knowledge.mean(square)),
  ]
}

fn pair_conditions(left: Text, right: Text, knowledge: Knowledge) -> List<Condition> {
  claim if succeeds { follow_from(result, knowledge) }

  // Any two variances allow a covariance of 0, and a large model has many such pairs. Asking about
  // independence first saves multiplying their means.
  if knowledge.is_independent_pair(Product<Text>.of(left), Product<Text>.of(right)) { return [] }
  covariance = knowledge.symbol_covariance(left, right)
  if covariance.is_zero() { return [] }
  first = Spread { name: left, variance: knowledge.symbol_covariance(left, left) }
  second = Spread { name: right, variance: knowledge.symbol_covariance(right, right) }
  proof pair_is_bounded(left, right)
  [:covariance(first, second, covariance)]
}
