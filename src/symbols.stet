// The names that a model declares, and which of them are random.

import ./problem { Problem }
import ./syntax

pub type Kind = constant | random

pub type Symbols { kinds: Map<Text, Kind> }

pub spec fn Symbols.is_random(self, name: Text) -> Bool { @kinds.get(name) == :random }

pub fn Symbols.new() -> Symbols { Symbols { kinds: Map() } }

pub fn Symbols.declare(edit self, names: [Text], kind: Kind) {
  claim if succeeds {
    every name: Text {
      @is_random(name) == ((old self).is_random(name) or (kind == :random and names.has(name)))
    }
  }

  for name in names {
    if not syntax.is_name(name) { fail Problem.invalid_name(name) }
    if @kinds.has(name) { fail Problem.repeated(name) }
    @kinds[name] = kind
  }
}

// There's no default, since a misspelled random symbol would otherwise lose its variance.
pub fn Symbols.kind(self, name: Str) -> Kind { @kinds.get(name) else fail Problem.undeclared(name) }

pub fn Symbols.check_random(self, name: Str) {
  if @kind(name) != :random { fail Problem.not_random(name) }
}

pub fn Symbols.check_constant(self, name: Str) {
  if @kind(name) != :constant { fail Problem.random_as_constant(name) }
}
