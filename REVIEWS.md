# Reviews

## 2027-01-09, of 9392264
I found no wrong formula, no wrong verdict on a group and no panic. I found two cases in which a group's check is far too slow.

### What I tried
All of it went through an optimized build of a caller that isn't committed.
- 8,000 generated jointly normal models of 2 to 6 symbols, in shuffled order, against exact determinants and moments worked out separately. They had singular groups, groups as little as 1e-30 from the edge, variances of 0 and from 1e-400 to 1e400, overlapping groups, and values given through `substitute` and `evaluate`. Every verdict and moment was right, and the symbols named as impossible together were so by themselves.
- 3,000 generated formulas, with odd spacing, signs and numbers, against counting outcomes. Each mean and variance was right, and read back.
- Correlations with limits, tables and powers of constants, formulas from another model, empty lists, the largest exponent and the deepest nesting.
- Times for groups of 50 to 1,000, long sums and products, and a table of 100,000 rows.

### Bugs
In both, the symbols X0, X1 and so on are in one jointly normal group, and are normal (0, 1) unless I say otherwise. Each two, Xi and Xj, have a `:correlation` written as a float prints, such as `0.36787944117144233` or `3.720075976020836e-44`. The times are for `Model`, and its answers were right.

1. **A group of 50 can take 7 s to check.** The correlations are exp(-(i - j)^2), a usual model for points along a line. The ticket says "Checking a group of 50 should take about a second at most", and README.md says about 0.4 s with 17-digit decimals.

   | Input | Right answer | What it did |
   |-|-|-|
   | As above | Accepted in about a second at most | 0.01 s |
   | X0 has a variance of 0 | The same | 6.4 to 7 s |
   | The three correlations among X47, X48 and X49 are -0.6 | Refused in about a second at most | 7.3 to 8 s |

2. **One variance of 0, or one impossible trio, makes a group of 200 take minutes.** The correlations are exp(-|i - j|/10). README.md warns that such groups are slower, but the longest time that it gives is 2 s, for 150 symbols.

   | Input | Right answer | What it did |
   |-|-|-|
   | As above | Accepted | 0.16 s |
   | X0 has a variance of 0 | Accepted about as quickly, since a symbol with no spread adds nothing to check | 159 s (6 s for a group of 100) |
   | The three correlations among X197, X198 and X199 are -0.6 | Refused in seconds, since the same fault among X0, X1 and X2 is refused in 0.24 s | 173 s |

### For the owner to decide
README.md or NOTES.md names each of these gaps, so they aren't bugs. I tried them, and each could hurt a user.

1. **Giving values in two calls skips the checks.** Take three normal (0, 1) symbols in a group, with the correlations a, b and r. Evaluating the variance of their sum with all three at -0.9 is refused. Substituting a first, and then evaluating with the other two, gives -12/5. Likewise, substituting a for the correlation r and then evaluating with a = 1.2 gives a variance of -2/5 for X - Y.
2. **Impossible correlations give negative answers outside a fully known group.** With variances of 1, no group and r as all three correlations, the variance of X + Y + Z evaluates to -12/5 for r = -0.9. With three of -0.9 in a group that has a fourth symbol with unknown covariances, the mean of (X + Y + Z)^2 is -12/5.
3. **A correlation isn't checked against the distributions.** If X and Y are each 1 with a chance of 0.1, and otherwise 0, a correlation of -0.5 is accepted. The mean of X\*Y, which is the chance of both, is then -7/200. The lowest possible correlation is -1/9.
4. **A formula keeps the assumptions of the model that made it.** Take the mean of X\*Y from a model where they're independent. A model where they're normal (0, 1) with a correlation of 0.5 evaluates it to 0 without warning, though its own answer is 1/2.
5. **Many ordinary correlations are refused as inexact.** Besides the two cases in NOTES.md's open questions, a uniform and a normal whose standard deviation is a decimal can have no correlation but 0, unless one has no spread. So README.md's own beam can't be given one.
6. **One correlated pair makes a long product slow.** Take twelve normal returns, of which R0 and R1 are jointly normal and correlated, and the rest independent. The variance of `(1 + R0)*(1 + R1)*…*(1 + R11)` takes 40 s, and ten take 1.7 s. With brackets around the first two factors, the same answer takes under 0.01 s, which README.md doesn't point out.
