// Writes a polynomial as text that a model reads back.

part of polynomial

Polynomial is Shown {
  fn text(self) -> Text {
    if @terms.is_empty() { return "0" }
    var text = ""
    for monomial in @terms.keys().sorted_by(print_order) {
      coefficient = @terms[monomial]
      if coefficient.is_negative() {
        text.add(if text.is_empty() { "-" } else { " - " })
        text.add(term_text(coefficient.neg(), monomial))
      } else {
        if not text.is_empty() { text.add(" + ") }
        text.add(term_text(coefficient, monomial))
      }
    }

    text
  }
}

fn term_text(coefficient: Rational, monomial: Monomial) -> Text {
  parts: List<Text> = [
    "{coefficient}",
    "{monomial.constants}",
    "{monomial.moments}",
    "{monomial.random}",
  ]
  shown = parts.filter(part => part != "1")
  if shown.is_empty() { "1" } else { shown.join("*") }
}

type PowerOrder = (i128, List<(Text, Int)>)

// What's known comes first, and E[X^2] comes before E[X]^2.
fn print_order(monomial: Monomial) -> (PowerOrder, i128, Product<RawMoment>, PowerOrder) {
  (
    power_order(monomial.random),
    monomial.moments.degree(),
    monomial.moments,
    power_order(monomial.constants),
  )
}

// The textbook order, as in a^2 + a*b + b^2 + a + 1.
fn power_order(product: Product<Text>) -> PowerOrder {
  (-product.degree(), product.factors.map(factor => (factor.base, -factor.exponent)))
}
