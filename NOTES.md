# Notes

## Open questions
- **May "uncorrelated" settle E[X*Y]?** The spec says that it never stands in for independence. We take it as the known fact Cov[X, Y] = 0, which is what the word means. So it settles E[X*Y] and no other moment: E[X^2*Y] and E[X*Y*Z] stay unknown.
- **Is a symbol that isn't declared random a constant?** We ask for constants to be declared too, and refuse any other name. Otherwise a misspelled random symbol would silently lose its variance.
- **Should true declarations be solved for what they imply?** We refuse them as a conflict, which is never wrong but turns away true facts: E[X] = 2 and E[X*Y] = 6 for independent symbols, or E[X^2] = 5 and Var[X] = 1 without the mean. Solving would give E[Y] = 3 in the first, but the second has two answers.
- **Should `evaluate` refuse impossible values?** It doesn't check them, so E[X] = 2 and E[X^2] = 1 give a variance of -3, though a model refuses the same two as declarations. Inside a larger total, that slip can give a number that looks right. Checking would cost a variance for each symbol on every call.
- **Should a formula be able to divide by a constant?** We take "polynomial" strictly, so X/n is refused, and 1/n has to be a constant of its own. Allowing it would make the answers fractions of polynomials.
- **Do long products of sums matter?** We expand in full, as the spec says, so the variance of (1 + R1)*(1 + R2)*… takes minutes by 14 factors. Averaging independent factors before expanding them would be quick.

## Rules that must always hold
1. The formula that I get is exactly right for every distribution that fits what I declared. Nothing is rounded.
2. The average of a product is split only across groups that I declared independent. Being uncorrelated, or independent in pairs, never stands in for that.
3. Two uses of one random symbol are the same draw.
4. A moment that I haven't given stays visible in the formula, and is never taken as zero.
5. The moments that I'm asked for are exactly those left in the formula, so giving them finishes it.
6. If I give one moment two values, I'm told. Neither is silently dropped.
7. A moment that I've declared is used, and I'm never asked for it.

## Other rules
- A moment that independence or another declaration already settles may be declared only with the very same formula. The package doesn't solve for other moments or for constants. So E[X*Y] = 6 is refused for independent symbols unless their means are given, and so are E[X^2] and Var[X] together without E[X].
- The moments that are asked for are always raw ones, such as E[X^2], though a variance or a central moment can be declared to supply them.
- An independent factor with a mean of 0 makes a product's average 0, and the other factors' moments aren't asked for.
- A name is letters of any script with their vowel signs and accents, the digits 0 to 9 and underscores, and begins with a letter or an underscore. Names are compared exactly, so case matters, and so does whether an accent is a separate character. E, Var and Cov can be names too.
- Multiplication is always written out, `-X^2` is `-(X^2)`, `X^2^3` is refused, and anything to the power 0 is 1.
- An exponent that doesn't fit in an Int is refused.
- A formula from another model is refused if it needs a moment of a symbol that this model doesn't declare as random. What the other model had already put in isn't checked against this one.
- `evaluate` refuses values that go round in a circle, such as a for b and b for a, even if the formula doesn't use them. `substitute` takes those as a swap.
- `substitute` and `evaluate` refuse a value for a moment that the model already knows, unless it knows it as just one constant or one unknown moment, which then gets the value. They ignore a value that the formula doesn't use, and don't check that the values are possible.
