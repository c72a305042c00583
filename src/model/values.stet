// Checks the values that are given for a formula, and puts them in.

part of moments

// Whether the values are used as they're written, or are first put into one another.
type Reading = as_written | resolved

// The order of these steps decides which fault is reported, if there are several.
fn Model.with_values(self, original: Formula, values: [(Text, Text)], reading: Reading) -> Formula {
  claim if succeeds {
    every point: Point {
      if @agrees(values, point) {
        formula.value(result, point) == formula.value(original, point)
      }
    }
  }

  claim if succeeds { @has_no_repeats(values) }
  claim if succeeds { formula.is_variance(result) == formula.is_variance(original) }

  @check_symbols(original)
  var replacements = @read_replacements(values)
  if reading == :resolved { replacements = substitution.resolve(replacements) }
  if @conditions.fault(replacements, @knowledge) is some(fault) { fail fault }
  formula.substitute(@updated(original), replacements)
}

fn Model.read_replacements(self, values: [(Text, Text)]) -> Replacements {
  claim if succeeds {
    every point: Point {
      if @agrees(values, point) { are_true_values(result, point) }
    }
  }

  claim if succeeds { @has_no_repeats(values) }

  var replacements = Replacements()
  for done, (name, value) in values {
    invariant every pair in values[..done] {
      @variable_in(pair.0) is some(given) and replacements.has(given)
    }

    // A moment that's already known is refused, since its new value would have no effect.
    variable = @read(name).to_variable() else fail Problem.not_replaceable(name)
    if replacements.has(variable) { fail Problem.repeated(name) }
    replacements[variable] = @read_value(value)
  }

  replacements
}

// A formula may come from a model that has other symbols.
fn Model.check_symbols(self, original: Formula) {
  for name in original.constants() { @symbols.check_constant(name) }
  for moment in original.needs() {
    for (name, _) in moment.powers() { @symbols.check_random(name) }
  }
}

// Puts what this model knows into a formula, which may come from one that knew less.
fn Model.updated(self, original: Formula) -> Formula {
  claim if succeeds { formula.is_variance(result) == formula.is_variance(original) }
  claim if succeeds {
    every point: Point {
      if @fits(point.world) {
        formula.value(result, point) == formula.value(original, point)
      }
    }
  }

  formula.substitute(original, @knowledge.values_of(original.needs()))
}
