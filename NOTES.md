# Notes

## Open questions
- **May "uncorrelated" settle E[X*Y]?** The spec says that it never stands in for independence. We take it as the known fact Cov[X, Y] = 0, which is what the word means. So it settles E[X*Y] and no other moment: E[X^2*Y] and E[X*Y*Z] stay unknown.
- **Is a symbol that isn't declared random a constant?** We ask for constants to be declared too, and refuse any other name. Otherwise a misspelled random symbol would silently lose its variance.

## Rules that must always hold
1. The formula that I get is exactly right for every distribution that fits what I declared. Nothing is rounded.
2. The average of a product is split only across groups that I declared independent. Being uncorrelated, or independent in pairs, never stands in for that.
3. Two uses of one random symbol are the same draw.
4. A moment that I haven't given stays visible in the formula, and is never taken as zero.
5. The moments that I'm asked for are exactly those left in the formula, so giving them finishes it.
6. If I give one moment two values, I'm told. Neither is silently dropped.
