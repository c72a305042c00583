// Reads a formula from text.
//
//     sum     = product { ("+" | "-") product }
//     product = signed { ("*" | "/") signed }
//     signed  = { "+" | "-" } operand [ "^" digits ]
//     operand = number | name | "(" sum ")" | "E[" sum "]" | "Var[" sum "]" | "Cov[" sum "," sum "]"
//
// Only the square bracket makes E, Var or Cov special, so they can also be names.

import big { Integer }
import scan { Scanner }
import system
import unicode
import ./problem { Problem, SyntaxError, max_nesting }
import ./product { Product }
import ./rational { Rational }

pub type Expression =
  | number(Rational)
  | symbol(Text)
  | sum(List<Expression>)
  | product(List<Expression>)
  | negation(Expression)
  | reciprocal(Expression)
  | power(Expression, Int)
  | mean(Expression)
  | variance(Expression)
  | covariance(Expression, Expression)

// Returns none unless this is written as a product of powers of symbols, such as X^2*Y.
pub fn Expression.to_product(self) -> Product<Text>? {
  match self {
    :symbol(name) => Product<Text>.of(name)
    :power(:symbol(name), exponent) if exponent >= 1 => Product<Text>.of(name, exponent)
    :product(factors) => {
      var product = Product<Text>.one()
      for factor in factors { product = product.mul(try factor.to_product()) }
      product
    }
    else => none
  }
}

const digits = ascii_set("0123456789")

pub fn parse(formula: Str) -> Expression fails Problem {
  parse_whole(formula) catch failure {
    fail match failure {
      scan.ParseError(error) => Problem.syntax(SyntaxError {
        formula,
        line: error.line,
        column: error.column,
        message: error.message,
      })
      TooDeep(_) => Problem.too_deep
      Problem(problem) => problem
    }
  }
}

fn parse_whole(formula: Str) -> Expression {
  var input = scan.new(formula)
  expression = parse_sum(edit input)
  if input.skip_to_token() is not none { fail input.error("expected an operator") }
  expression
}

fn parse_sum(edit input: Scanner) -> Expression {
  max_depth max_nesting + 1
  claim input.remaining() <= (old input).remaining()

  var terms: List<Expression> = [parse_product(edit input)]
  loop {
    if input.eat_token("+") {
      terms.push(parse_product(edit input))
    } else if input.eat_token("-") {
      terms.push(:negation(parse_product(edit input)))
    } else {
      return if terms.size == 1 { terms.remove(0) } else { :sum(terms) }
    }
  }
}

fn parse_product(edit input: Scanner) -> Expression {
  claim input.remaining() <= (old input).remaining()

  var factors: List<Expression> = [parse_signed(edit input)]
  loop {
    if input.eat_token("*") {
      factors.push(parse_signed(edit input))
    } else if input.eat_token("/") {
      factors.push(:reciprocal(parse_signed(edit input)))
    } else {
      return if factors.size == 1 { factors.remove(0) } else { :product(factors) }
    }
  }
}

// A sign applies after a power, so -X^2 is -(X^2).
fn parse_signed(edit input: Scanner) -> Expression {
  claim input.remaining() <= (old input).remaining()

  var is_negated = false
  loop {
    if input.eat_token("-") {
      is_negated = not is_negated
    } else if not input.eat_token("+") {
      break
    }
  }

  var value = parse_operand(edit input)
  if input.eat_token("^") {
    _ = input.skip_to_token()
    value = :power(value, parse_exponent(edit input))
  }

  if is_negated { :negation(value) } else { value }
}

fn parse_exponent(edit input: Scanner) -> Int {
  start = input.offset()
  text = input.eat_while(digits)
  if text.is_empty() or input.peek() == '.' {
    fail input.error_at(start, "expected a whole exponent of 0 or more")
  }

  text.to_int() else fail Problem.exponent_too_large
}

fn parse_operand(edit input: Scanner) -> Expression {
  claim input.remaining() <= (old input).remaining()

  if input.eat_token("(") {
    inner = parse_sum(edit input)
    input.expect_token(")")
    return inner
  }

  if input.peek() is some('0'..='9' | '.') { return parse_number(edit input) }
  start = input.offset()
  name = input.eat_chars_while(is_name_char)
  if not is_name(name) {
    fail input.error_at(start, "expected a number, a name or a bracket")
  }

  if not input.eat_token("[") { return :symbol(name) }

  statistic: Expression = match name {
    "E" => :mean(parse_sum(edit input))
    "Var" => :variance(parse_sum(edit input))
    "Cov" => {
      left = parse_sum(edit input)
      input.expect_token(",")
      :covariance(left, parse_sum(edit input))
    }
    else => fail input.error_at(start, "expected E, Var or Cov before [")
  }

  input.expect_token("]")
  statistic
}

// Reads 12, 0.1 or 4.7e-3 exactly. The power after an e is left to be expanded like any other, so
// that reading a short text never takes long.
fn parse_number(edit input: Scanner) -> Expression {
  start = input.offset()
  whole = input.eat_while(digits)
  fraction = if input.eat(".") { input.eat_while(digits) } else { "" }
  significand = Integer.parse_decimal(whole + fraction, system.no_limit)
    else fail input.error_at(start, "expected a number")
  scale = Rational.from_integer(Integer.from_int(10).pow(fraction.size)).reciprocal()
    else panic("a power of ten isn't zero")
  number = Expression.number(Rational.from_integer(significand).mul(scale))
  if not (input.eat("e") or input.eat("E")) { return number }

  is_negative = not input.eat("+") and input.eat("-")
  power = Expression.power(:number(Rational.from_int(10)), parse_exponent(edit input))
  :product([number, if is_negative { :reciprocal(power) } else { power }])
}

fn can_begin_name(char: Char) -> Bool { unicode.is_letter(char) or char == '_' }

// Many scripts write their vowels and accents as marks, which Unicode doesn't count as letters.
fn is_name_char(char: Char) -> Bool {
  can_begin_name(char)
    or char is '0'..='9'
    or unicode.category(char) is :nonspacing_mark | :spacing_mark | :enclosing_mark
}

pub fn is_name(text: Str) -> Bool {
  chars = text.char_list()
  chars.first() is some(first) and can_begin_name(first) and chars.all(is_name_char)
}
