# Reviews

## 2027-01-09, of 9392264
I found no wrong formula, no wrong verdict on a group and no panic. I found two cases in which a group's check is far too slow.

### What I tried
All of it went through an optimized build of a caller that isn't committed.
- 8,000 generated jointly normal models of 2 to 6 symbols, in shuffled order, against exact determinants and moments worked out separately. They had singular groups, groups as little as 1e-30 from the edge, variances of 0 and from 1e-400 to 1e400, overlapping groups, and values given through `substitute` and `evaluate`. Every verdict and moment was right, and the symbols named as impossible together were so by themselves.
- 3,000 generated formulas, with odd spacing, signs and numbers, against counting outcomes. Each mean and variance was right, and read back.
- Correlations with limits, tables and powers of constants, formulas from another model, empty lists, the largest exponent and the deepest nesting.
- Times for groups of 50 to 1,000, long sums and products, and a table of 100,000 rows.

### Bugs
In both, the symbols X0, X1 and so on are in one jointly normal group, and are normal (0, 1) unless I say otherwise. Each two, Xi and Xj, have a `:correlation` written as a float prints, such as `0.36787944117144233` or `3.720075976020836e-44`. The times are for `Model`, and its answers were right.

1. **A group of 50 can take 7 s to check.** The correlations are exp(-(i - j)^2), a usual model for points along a line. The ticket says "Checking a group of 50 should take about a second at most", and README.md says about 0.4 s with 17-digit decimals.

   | Input | Right answer | What it did |
   |-|-|-|
   | As above | Accepted in about a second at most | 0.01 s |
   | X0 has a variance of 0 | The same | 6.4 to 7 s |
   | The three correlations among X47, X48 and X49 are -0.6 | Refused in about a second at most | 7.3 to 8 s |

2. **One variance of 0, or one impossible trio, makes a group of 200 take minutes.** The correlations are exp(-|i - j|/10). README.md warns that such groups are slower, but the longest time that it gives is 2 s, for 150 symbols.

   | Input | Right answer | What it did |
   |-|-|-|
   | As above | Accepted | 0.16 s |
   | X0 has a variance of 0 | Accepted about as quickly, since a symbol with no spread adds nothing to check | 159 s (6 s for a group of 100) |
   | The three correlations among X197, X198 and X199 are -0.6 | Refused in seconds, since the same fault among X0, X1 and X2 is refused in 0.24 s | 173 s |

### For the owner to decide
README.md or NOTES.md names each of these gaps, so they aren't bugs. I tried them, and each could hurt a user.

1. **Giving values in two calls skips the checks.** Take three normal (0, 1) symbols in a group, with the correlations a, b and r. Evaluating the variance of their sum with all three at -0.9 is refused. Substituting a first, and then evaluating with the other two, gives -12/5. Likewise, substituting a for the correlation r and then evaluating with a = 1.2 gives a variance of -2/5 for X - Y.
2. **Impossible correlations give negative answers outside a fully known group.** With variances of 1, no group and r as all three correlations, the variance of X + Y + Z evaluates to -12/5 for r = -0.9. With three of -0.9 in a group that has a fourth symbol with unknown covariances, the mean of (X + Y + Z)^2 is -12/5.
3. **A correlation isn't checked against the distributions.** If X and Y are each 1 with a chance of 0.1, and otherwise 0, a correlation of -0.5 is accepted. The mean of X\*Y, which is the chance of both, is then -7/200. The lowest possible correlation is -1/9.
4. **A formula keeps the assumptions of the model that made it.** Take the mean of X\*Y from a model where they're independent. A model where they're normal (0, 1) with a correlation of 0.5 evaluates it to 0 without warning, though its own answer is 1/2.
5. **Many ordinary correlations are refused as inexact.** Besides the two cases in NOTES.md's open questions, a uniform and a normal whose standard deviation is a decimal can have no correlation but 0, unless one has no spread. So README.md's own beam can't be given one.
6. **One correlated pair makes a long product slow.** Take twelve normal returns, of which R0 and R1 are jointly normal and correlated, and the rest independent. The variance of `(1 + R0)*(1 + R1)*…*(1 + R11)` takes 40 s, and ten take 1.7 s. With brackets around the first two factors, the same answer takes under 0.01 s, which README.md doesn't point out.

## 2027-01-09, of 31a7572
A second look at the same code, away from correlations and a group's check. I found no wrong number and no panic. I found three cases that take minutes, and one formula that can't be finished. The two bugs above are still open.

### What I tried
All of it went through an optimized build of a separate project, which added this package with `stet add` and isn't committed.
- 6,000 generated models with raw and central moments, tables, constants and overlapping declarations of independence, each in two orders. 3,243 were accepted, and their answers matched counting outcomes, whether values were given in one call or two, or the formula came from a model that knew nothing. The rest were refused in both orders, as conflicts that would have to be solved for a moment or a constant.
- 6,000 sets of moments at or near the edge of the three checks, each moment declared, given, or reached through a constant. Every verdict was right.
- 1,500 uniforms and triangles with constants for parameters, against exact integrals, and 2,025 calls of `to_float`, with ties, underflow and overflow.
- 30,000 scraps of text as formulas, names, products and values. A CPU limit in `tasks.isolated` does stop both of README.md's enormous formulas.
- Times for long products, savings plans, reused formulas, and other ways to declare or write the same large sum.

### Bugs
The answers in the first three were right. In the first two, R1 to Rn are in one declaration of mutual independence, and G is the text `(1+R1)*(1+R2)*…*(1+Rn)`.

1. **A product of daily returns takes minutes.** README.md says that such a product is quick, and that 360 factors take about 10 ms. The variance of G should take seconds, as it does with brackets around each 252 factors, which gives the same fraction.

   | Each return | n | Variance of G | With brackets |
   |-|-|-|-|
   | normal (0.0003, 0.0001) | 7,560, or thirty years | 167 s | 1.5 s |
   | normal (0.0002777777777777778, 0.00010158730158730159) | 2,520, or ten years | 143 s | 3.8 s |

2. **Evaluating a formula takes minutes if the values are written as floats print.** Each return is normal (m, v), for constants m and v. Take the variance of G, and evaluate it with m = 0.005833333333333334 and v = 0.0021333333333333334, which are 0.07/12 and 0.16^2/12. SPEC.md promises a formula that she can reuse, so that should take seconds. The formula is long, but it's made far more quickly than it's evaluated, and README.md gives no warning about `evaluate`.

   | n | Making the formula | `evaluate` | The same answer, from a model that declares those numbers |
   |-|-|-|-|
   | 120 | 0.9 s | 9.6 s | 0.02 s |
   | 240 | 7.8 s | 122 s | 0.16 s |
   | 360 | 27 s | 562 s (11 s for 0.005 and 0.002) | 0.4 s |

3. **A sum of 5,000 uncorrelated symbols takes five minutes and 10 GB.** Each symbol is normal (1, 2), and one `:uncorrelated` lists them all. The variance of their sum is 10000, and should take seconds, since with `:independent` it takes 0.9 s and 23 MB. `Model` took 219 s and `variance` 85 s. For 2,000 symbols the two took 41 s and 1.6 GB. README.md gives no warning, and the way round it is to declare an independence that may not be true.

4. **A formula can't be finished if one of its constants is random in the fuller model.** With T a constant and X random, take the variance of `T*X`. In a second model T is normal (10, 4), X is normal (1, 1), and they're independent. That model should refuse the formula, as it would one that needs a moment of its constant.
   - `substitute` with no values returns `T^2`, which needs nothing. README.md says that a formula prints as text that the model reads back, but this model reads `T^2` as random, with a mean of 104.
   - `evaluate` says "no value was given for T". Given 10 for T, it says "T isn't a constant or an unknown moment, so it can't be given a value".

### For the owner to decide
README.md or NOTES.md names each of these gaps, so they aren't bugs. They're in addition to the six above.

1. **One rounded moment can make `evaluate` return a negative variance,** with one symbol and one call. X has a mean of 10, a variance of 1 and a third central moment of 0. The variance of `(X - 10)^2` evaluates to 2 for E[X^4] = 10603, and to -1 for 10600. If 10600 is declared instead, `variance` refuses it.
2. **A symbol with no spread can have a covariance.** Var[X] = 0 and Cov[X, Y] = 5 are accepted while Var[Y] is unknown, and `covariance` returns 5, though no Y allows it.
3. **A shared factor makes a long sum slow.** For independent symbols, the variance of `P*R1 + P*R2 + … + P*R3000` takes 31 s and 2.3 GB. Written as `P*(R1 + … + R3000)`, it takes 0.3 s.
