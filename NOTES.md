# Notes

## Open questions
None.

## Rules that must always hold
1. However quickly it's worked out, every answer is exact, and so is every verdict on a group. A formula is right for every distribution that fits what I declared, and nothing is rounded.
2. The average of a product is split only across groups that I declared independent. Being uncorrelated, or independent in pairs, never stands in for that. In a jointly normal group a covariance of 0 gives the same moments as independence, but it's the joint distribution that gives them.
3. Symbols are never taken as independent, or as jointly normal, just because each has a distribution. Groups that overlap are never merged.
4. Two uses of one random symbol are the same draw.
5. A moment that I haven't given stays visible in the formula, and is never taken as zero. I'm asked for exactly the moments that are left in it, so giving them finishes it.
6. Whatever the order of my declarations, a moment that they settle is used, and I'm never asked for it. That covers a declared moment, those of a distribution or a jointly normal group at any power, and an accepted correlation, which counts as a declared covariance of itself times the two standard deviations.
7. If I give one moment two values, I'm told. Neither is silently dropped.
8. These are refused, naming the symbols, whether I declare them or give them as values. A check is made only where each statistic in it comes out as a number, and it uses the moments that distributions and groups settle.
   - E[P^2] or Var[P] is negative. P is a symbol or a product of powers, where a moment of P^2 is declared or given, or P is a symbol with a distribution.
   - The square of Cov[X, Y] is more than Var[X] times Var[Y].
   - A distribution has a negative variance, a low limit above the high one, a peak outside the limits, or a chance below 0 or above 1.
   - A correlation is below -1 or above 1, even if a variance is 0.
   - A jointly normal group's variances and covariances are impossible together.
9. Moments, parameters and groups that some real distribution has are never refused as impossible.
10. A formula that I got by asking for a variance never comes out as a negative number, however its values are put in.
11. A formula that a model returns has only constants that the model declares as constants.

## Other rules
### Declarations
- Declarations aren't solved for other moments or for constants. A moment that independence, a distribution, a group or another declaration already settles may be declared only with the very same formula. So E[X*Y] = 6 is refused for independent symbols unless their means are given, and so are E[X^2] and Var[X] together without E[X].
- A group's covariances come from the other declarations, including independence, and one that's unknown is asked for as E[X*Y].
- A group's higher moments aren't solved for an unknown covariance. So E[X^2*Y^2] can't be declared or given for jointly normal X and Y whose covariance is unknown.
- A symbol has at most one distribution. A variance of 0, equal limits, a peak at a limit and a chance of 0 are allowed.
- A table's chances have to add up to exactly 1 as a formula, as `p` and `1 - p` do. A value that's listed twice has both chances.
- A distribution with no spread, such as uniform from 2 to 2, settles no moment that has another symbol in it. Nor does it count as normal in a group, unless it's declared as normal.
- A parameter can't use another symbol's moment, such as E[X], even one that's known.
- A jointly normal group that lists a symbol twice is refused. The same group may be declared twice.
- A correlation of 0 says just what `:uncorrelated` does, and needs no variances. Any other needs both in numbers and constants, even if one of them is 0.
- The product of two standard deviations is found in only two cases, and any other is refused as inexact. A constant can't be declared as not negative, so `sigma*tau` isn't taken for variances of `sigma^2` and `tau^2`.
  - One variance is the other times the square of a fraction, as with 2 and 8, `v` and `4*v`, or 0 and `v`.
  - Each standard deviation is a number, or a number times either the distance between its symbol's limits or even powers of constants, and the two numbers multiply to a fraction. Any two uniforms are like that, and so are variances of `s^4` and 9.
- A symbol's correlation with itself is refused, even if it's 0 or 1.
- A correlation conflicts only through its covariance, so two different ones are accepted where a variance is 0.

### Formulas
- A name is letters of any script with their vowel signs and accents, the digits 0 to 9 and underscores, and begins with a letter or an underscore. Names are compared exactly, so case matters, and so does whether an accent is a separate character. E, Var and Cov can be names too.
- Multiplication is always written out, `-X^2` is `-(X^2)`, `X^2^3` is refused, and anything to the power 0 is 1.
- A number can be of any size. An exponent that doesn't fit in an Int is refused, and so are brackets nested more than 200 deep.
- The moments that are asked for are always raw ones, such as E[X^2], though a variance or a central moment can be declared to supply them.
- An independent factor with a mean of 0 makes a product's average 0, and the other factors' moments aren't asked for.

### Values
- `substitute` and `evaluate` refuse a value for a moment that the model already knows, unless it knows it as just one constant or one unknown moment, which then gets the value. A value that the formula doesn't use is checked to be possible, together with the declarations, and is otherwise ignored.
- `substitute` checks its values as it puts them in, all at once, so giving `a - 4` for v and 1 for a leaves v with a constant in it, which passes.
- `evaluate` fails with the names that still lack a value.
- `evaluate` refuses values that go round in a circle, such as a for b and b for a, even if the formula doesn't use them. `substitute` takes those as a swap.
- A model first puts what it knows into a formula from another model. Whatever the values, it refuses the formula if one of its constants is random here, with `:random_as_constant`, or isn't declared, with `:undeclared`. That goes even for a constant that this model's moments would cancel, and only the first at fault is named. After that, it refuses a formula that needs a moment of a symbol that it doesn't declare as random.

### What's impossible
- Every check is exact, so a perfect correlation is allowed, and so are three correlations of -0.5. Raw and central moments count alike, and so does a value that reaches a moment through a constant.
- Limits and a peak are checked wherever the gap between two of them is a number, so uniform from `a + 1` to `a` is refused at once.
- Each row of a table has its chance checked by itself, even if another row has the same value.
- A declared central moment of a square, such as that of X^4, is checked in its own terms too: it can't be negative, or less than the square of the central moment of X^2. A raw moment is checked only as a raw one, apart from variances and covariances.
- A group with any variance or covariance left unknown is checked only in pairs, even if the known part is impossible. Declaring that part as a group too has it checked.
- The symbols that are named as impossible together are so even without the rest of the group, but needn't be the fewest that are. Others that are correlated with them may be named too.
- A fault in one symbol or one pair is reported before a fault of the whole group.
- `variance` and `Var[…]` refuse a variance that comes out as a negative number, but only `variance` counts as asking for one. The mean of `Var[X + Y]`, the covariance of a formula with itself, and a variance that's printed and read back may all be made negative by later values, though they compare as equal to the variance.
- The refusal of a formula's negative variance names the formula multiplied out, unless that could take more than 10,000 terms. Then it names it in factors. It's named as it was first asked for, with no later values put in, and any other fault in the values is reported first.
