// Why averaging term by term gives a world's own averages.

part of knowledge

proof fn next_part_multiplies(parts: [Product<Text>], done: Int) {
  require 0 <= done < parts.size
  claim every world: World {
    product_of_moments(parts[..done + 1], world)
      == product_of_moments(parts[..done], world).times(world.moment(parts[done]))
  } by {
    sums.product_steps(parts, done, part => world.moment(part))
  }
}

spec fn first_average(polynomial: Polynomial, count: Int, world: World) -> Number {
  claim if count == 0 and world.is_distribution() { result == zero() } by {
    averages.average_of_fixed(world, zero(), draw => polynomial.first_terms(count, Point {
      world,
      draw,
    }))
  }

  world.average(draw => polynomial.first_terms(count, Point { world, draw }))
}

proof fn all_terms_average(polynomial: Polynomial, world: World) {
  claim first_average(polynomial, polynomial.terms.size, world) == polynomial.average(world)

  averages.average_same(
    world,
    draw => polynomial.first_terms(polynomial.terms.size, Point { world, draw }),
    draw => polynomial.at(Point { world, draw }),
  )
}

// The value of the part of a term that's the same in every draw.
spec fn scale_of(polynomial: Polynomial, index: Int, world: World) -> Number {
  term = polynomial.terms.entry_list().get(index) else return zero()
  term.value.value().times(term.key.outside(world))
}

spec fn random_part(polynomial: Polynomial, index: Int) -> Product<Text> {
  term = polynomial.terms.entry_list().get(index) else return Product.one()
  term.key.random
}

proof fn scale_comes_out(polynomial: Polynomial, index: Int, world: World) {
  require 0 <= index < polynomial.terms.size

  spec scale = scale_of(polynomial, index, world)
  spec random = random_part(polynomial, index)

  claim every draw: Values {
    polynomial.term(index, Point { world, draw }) == scale.times(draw.product(random))
  } by {
    term = polynomial.terms.entry_list()[index]
    laws.times_regroups(term.value.value(), term.key.outside(world), draw.product(random))
  }
}

proof fn term_average(polynomial: Polynomial, index: Int, world: World) {
  require 0 <= index < polynomial.terms.size

  spec scale = scale_of(polynomial, index, world)
  spec random = random_part(polynomial, index)

  claim world.average(draw => polynomial.term(index, Point { world, draw }))
    == scale.times(world.moment(random))

  scale_comes_out(polynomial, index, world)
  averages.average_scales(
    world,
    scale,
    draw => draw.product(random),
    draw => polynomial.term(index, Point { world, draw }),
  )
}

proof fn next_term_averages(polynomial: Polynomial, done: Int) {
  require 0 <= done < polynomial.terms.size
  claim every world: World {
    first_average(polynomial, done + 1, world) == first_average(polynomial, done, world)
      .plus(scale_of(polynomial, done, world).times(world.moment(random_part(polynomial, done))))
  } by {
    polynomial.next_term(done)
    term_average(polynomial, done, world)
    averages.average_adds(
      world,
      draw => polynomial.first_terms(done, Point { world, draw }),
      draw => polynomial.term(done, Point { world, draw }),
      draw => polynomial.first_terms(done + 1, Point { world, draw }),
    )
  }
}
