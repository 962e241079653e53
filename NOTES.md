# Notes

## Rules that must always hold
1. A case counts as at risk only after it enters and until it leaves, only in its own stratum, and only once at each event. So no fit has a named case at risk twice at once in one stratum.
2. Splitting a span into adjoining pieces with the same factors and name changes no risk set, and so changes no warning or refusal, and no figure or prediction by more than rounding, even when effects drift strongly. Reordering named spans or renaming cases changes no figure beyond rounding either. Spans that are in no risk set change no estimate or trend, except through the Kaplan-Meier scale, as README.md says.
3. An effect that runs toward infinity is flagged and gets no ordinary interval. One that's merely large isn't flagged. This holds within README.md's limits on extreme data.
4. The multipliers that I'm given are the ones that fit my data best. If they can't be found, I'm told so.
5. Predicted survival stays between 0 and 1, never rises, and isn't given before its stratum's first entry or after its last exit.
6. An effect that clearly fades or grows gets a warning that says which, and a steady one is warned about only about as often as the significance level allows, even beside a related factor that drifts. Only change within a stratum counts, however long each stratum's cases last. The exceptions are README.md's limits on drifts and steady effects, repeated events of cases that aren't named, and named cases that are few, or of which few have the factor. When the test of all effects together is significant, I always get a warning about change over time, with no exception.
7. Bad data is refused, with its position. It's never skipped.
8. A case that isn't ordinary, as README.md defines it, gets no prediction that depends on an infinite effect, within README.md's limit on gaps of a billion spreads.
9. No multiplier, interval or p-value that I'm given is NaN.
10. Beyond rounding, naming cases changes no multiplier, survival, or infinite or redundant flag, and never narrows an interval or lowers a p-value.
11. A case with one more unit of one factor than another, and otherwise the same, compares with it as that factor's own effect says. So there's no multiplier if the effect is infinite or redundant. The exception is one more unit of a finite factor that breaks a redundant factor's relation, which is refused.
12. Swapping the two cases of a comparison inverts the multiplier and its interval, and keeps the p-value.
13. Which value of a category goes without a factor changes no comparison, and not the test of all trends, beyond rounding, even if that value had no events. That test covers every gap that the data fixes, though a flagged effect has no trend of its own.
14. A factor that never varied gets the same refusals in any units.

## Other rules
**Data and fits**
- Times tie only if they're exactly equal, so round any that were computed. They may be negative, except for events on the `:log_time` scale.
- A censored span of no length is accepted, and is never at risk.
- A fit needs at least one event. A repeated factor name is refused with its position.
- In deciding what's infinite or redundant, two spans rank equal if they differ by less than about 1e-11 of the factors' typical spread (or of their own distance from the median, if that's more), or 1e-15 of a factor's whole range.
- A fit fails, and names the factor, if one is nearly but not exactly redundant (to about one part in a million), or if an effect is finite but so flat that rounding hides its peak. One span with a huge value in two factors, such as 99999999, can make them nearly redundant. Beside an infinite effect, a copy that's right to about 1e-7 of its spread is refused or left out, even if its rounding happens to order the events.
- A multiplier or its interval may overflow to infinity or 0, in an effect or a comparison, and its `coefficient` still has the figure. If an effect's coefficient or standard error is too large to hold in the factor's own units, the fit fails as `:ill_conditioned`. With names that goes by the more cautious standard error, so naming the cases can bring it. Just short of that, a trend's `change` may overflow to infinity.
- A small sample with extreme values may also fail as `:ill_conditioned`.
- A fit that uses all its steps fails as `:out_of_steps` only if its last step still gained. Otherwise it's `:nearly_infinite`, though more steps may yet cross the flat stretch.
- A fit with a case's duration among its factors may take at most about ten times as long as an ordinary one.

**Predictions and comparisons**
- In a prediction, two cases are comparable if their gap along each infinite or redundant effect is less than about 1e-9 of the factors' typical spread (or of their own distance from the median, if that's more).
- In a comparison, such a gap passes for rounding if it's less than about 1e-9 of the cases' whole gap, in the factors' typical spreads. It never does if they differ in just one flagged factor, and that's infinite or is their only difference. Cases less than about a millionth of a spread apart may be refused, if their own rounding breaks a redundant factor's relation.
- A factor never varied if the spans that are at risk in each stratum share one value of it. Two of its values are the same if they differ by less than about 1e-15 of their size, so only 0 is the same as 0. Two cases that differ in nothing else are still refused, by rule 11.
- A comparison checks a list's length before its values. If it depends on a flagged effect, it doesn't say which way it would run.
- Survival only falls at its stratum's event times. It's 1 with no interval before the first event, or in a stratum that has none.

**Trends**
- Each effect's trend is tested at the significance level by itself, with no correction for how many there are.
- An effect has no trend if a change in it would look exactly like a change in the others. Its warning says that the data can't show whether it holds steady.
- There are up to 16 stages in each stratum that has a sixteenth of the events, and up to 16 that the others share, with about 30 events or more for each factor. So in a small sample, the other effects may only follow straight lines. The effect that's being tested keeps one coefficient throughout.
- A stratum's own coefficients only move from the fit's as far as the differences between all the strata bear out. An effect clearly harms or helps in a stratum if its p-value there is below 0.01, and strata that each have under a sixteenth of the events are all taken to be on one side.
- An effect reverses only if it's significant both before and after its crossing, by cases too if they're named. Otherwise it fades or grows, by whether its average moves toward or away from a multiplier of 1.
- Whether the Kaplan-Meier scale is refused goes by all the spans together, even if the strata have their own timelines, and by the survival just before each event. Exactly 1% hasn't run out, and nor has a survival within rounding of that, which is about 2e-16 of it for each event time.

**Named cases**
- A pull follows the chosen handling of ties. With Efron's, a case's weight counts as it does in R: each of the tied events' draws from the risk set has their mean weight.
- Beside an infinite effect, a pull goes by the finite effects' own risk sets. A pull on a curve is on its cumulative hazard, through both baseline and coefficients. The sums of squares aren't centered.
- By cases, the test of all factors is taken where every multiplier is 1. No effect has run there, so it uses the whole risk sets, and counts the infinite effects as its degrees of freedom do.
- In the tests of all factors and of all trends, a direction in which no case has a share adds nothing, as when there are fewer cases than factors. Shares below about a millionth of the unnamed score's standard error pass for none.
