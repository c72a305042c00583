import big { Integer }

type Weight = Int where -99 <= it <= 99
type Scale = Int where -250 <= it <= 250

fn power_of_ten(exponent: Int) -> Rational {
  power = Rational.from_integer(Integer.from_int(10).pow(exponent.abs()))
  if exponent < 0 { power.reciprocal() else panic("a power of ten isn't zero") } else { power }
}

// Six mixtures of five sources are at the very edge of what's possible, since some sum of them
// doesn't vary. Each variance is then moved by `shift`, and each mixture is scaled.
fn rows_of(weights: [[Weight; 5]; 6], shift: Rational, scales: [Rational]) -> List<CovarianceRow> {
  List.filled_by(6, i => List.filled_by(6 - i, offset => {
    j = i + offset
    mixed = Rational.from_int([0, 1, 2, 3, 4].sum(k => Int(weights[i][k]) * weights[j][k]))
    (if i == j { mixed.add(shift) } else { mixed }).mul(scales[i]).mul(scales[j])
  }))
}

fn is_clearly_possible(rows: [CovarianceRow]) -> Bool {
  trial_with_less_variance(rows) is some(trial) and trial.is_finished()
}

// Seeks a witness, however few the rows are.
fn witness_for(rows: [CovarianceRow]) -> List<Int>? {
  witnessed_places(rows, try trial_with_less_variance(rows))
}

test "rounding never decides, however near the edge and at whatever scale" (
  weights: [[Weight; 5]; 6],
  exponents: [Scale; 6],
  is_extreme: Bool,
) {
  scales = exponents.map(exponent => power_of_ten(if is_extreme { exponent } else { exponent / 8 }))
  expect impossible_places(rows_of(weights, Rational.from_int(0), scales)) is none
  for digits in [0, 6, 9, 11, 12, 13, 14, 16, 30] {
    shift = power_of_ten(-digits)
    expect impossible_places(rows_of(weights, shift, scales)) is none
    expect impossible_places(rows_of(weights, shift.neg(), scales)) is not none
  }
}

test "floats are enough for rows that aren't near the edge" (weights: [[Weight; 5]; 6]) {
  expect is_clearly_possible(rows_of(weights, power_of_ten(-3), List.filled(6, power_of_ten(-9))))
}

test "a covariance that's too large or too small for a float still counts" {
  one = Rational.from_int(1)
  expect impossible_places([[one, power_of_ten(each(200, 400))], [one]]) is some([0, 1])
  expect impossible_places([[one, power_of_ten(-400)], []]) is some([0, 1])
}

test "a quantity with no variance is passed by floats only if it has no covariance either" {
  (nought, one, tiny) = (Rational.from_int(0), Rational.from_int(1), power_of_ten(-400))
  expect is_clearly_possible([[one, nought, tiny], each([], [nought, nought]), [one]])
  expect impossible_places([[one, tiny], [], [one]]) is some([0, 1])
  expect impossible_places([[one], [nought, tiny], [one]]) is some([1, 2])
  expect impossible_places([[one], [tiny.neg()], [one]]) is some([1])
}

test "a witness is found for rows that are clearly impossible, and never for possible ones" (
  weights: [[Weight; 5]; 6],
  exponents: [Scale; 6],
) {
  scales = exponents.map(exponent => power_of_ten(exponent / 8))
  expect witness_for(rows_of(weights, Rational.from_int(0), scales)) is none
  for digits in [3, 9, 11, 12, 13, 14, 16, 30] {
    shift = power_of_ten(-digits)
    expect witness_for(rows_of(weights, shift, scales)) is none
    rows = rows_of(weights, shift.neg(), scales)
    if witness_for(rows) is some(places) {
      named =
        List.filled_by(places.size, i => places[i..].map(j => covariance_in(rows, places[i], j)))
      expect impossible_places(named) is not none
    } else {
      // A mixture of nothing is left with a negative variance, which floats don't take.
      expect digits > 3 or weights.any(mixture => mixture.all(weight => weight == 0))
    }
  }
}

// The second quantity has nothing to do with the others, which have correlations of about -0.5.
fn trio_of(exponents: [Scale; 3], gap: Rational) -> List<CovarianceRow> {
  s = exponents.map(exponent => power_of_ten(exponent / 8))
  half = power_of_ten(-1).mul(Rational.from_int(-5))
  [
    [s[0].mul(s[0]), Rational.from_int(0), s[0].mul(s[1]).mul(half), s[0].mul(s[2]).mul(half)],
    [Rational.from_int(1)],
    [s[1].mul(s[1]), s[1].mul(s[2]).mul(half.add(gap))],
    [s[2].mul(s[2])],
  ]
}

test "a witness is found for a trio that's only just impossible, at any scale" (
  exponents: [Scale; 3],
) {
  gap = power_of_ten(-each(14, 17, 40))
  expect witness_for(trio_of(exponents, gap.neg())) is some([0, 2, 3])
  expect witness_for(trio_of(exponents, Rational.from_int(0))) is none
  expect witness_for(trio_of(exponents, gap)) is none
}
