# Notes

## Rules that must always hold
1. A case counts as at risk only after it enters and until it leaves, only in its own stratum, and only once at each event.
2. Splitting a span into adjoining pieces with the same factors changes no risk set, and so changes no warning or refusal, and no figure or prediction by more than rounding, even when effects drift strongly. Spans that are in no risk set change no estimate or trend either, except by moving the Kaplan-Meier scale, where it pools strata. That may also bring or lift the scale's refusal.
3. An effect that runs toward infinity is flagged and gets no ordinary interval. One that's merely large isn't flagged. This holds within the limits below on what ranks level: a value about 1e15 times the others' spread isn't refused, and may get a finite effect flagged.
4. The multipliers that I'm given are the ones that fit my data best. If they can't be found, I'm told so.
5. Predicted survival stays between 0 and 1, never rises, and isn't given before its stratum's first entry or after its last exit.
6. An effect that clearly fades or grows gets a warning that says which, and a steady one is warned about only about as often as the significance level allows, even beside a related factor that drifts. Only change within a stratum counts, however long each stratum's cases last. The exceptions are small strata, which stay pooled so that they keep their warnings, opposite effects among strata that each have under a sixteenth of the events, an extreme case that contradicts the rest, since every case counts in full, very coarse times, repeated events of cases that aren't named, and named cases that are few, or of which few have the factor. The owner accepts that three or fewer can't show a drift, and that an effect which rises and falls back can be called steady. A brief reversal at either end may be named a fade or growth, and the Kaplan-Meier scale can miss a change when it's just short of being refused.
7. Bad data is refused, with its position. It's never skipped.
8. When the test of all effects together is significant, I always get a warning about change over time.
9. A case that isn't ordinary, as README.md defines it, gets no prediction that depends on an infinite effect, within the limit below on what's comparable.
10. No multiplier, interval or p-value that I'm given is NaN.
11. Beyond rounding, naming cases changes no multiplier, survival, or infinite or redundant flag, and never narrows an interval or lowers a p-value.
12. No fit has a named case at risk twice at once in one stratum.
13. Splitting named spans (both pieces keep the name), reordering them or renaming cases changes no figure beyond rounding.
14. A case with one more unit of one factor than another, and otherwise the same, compares with it as that factor's own effect says. So there's no multiplier if the effect is infinite or redundant. The exception is one more unit of a finite factor that breaks a redundant factor's relation, which is refused.
15. Swapping the two cases of a comparison inverts the multiplier and its interval, and keeps the p-value.
16. Which value of a category goes without a factor changes no comparison, and not the test of all trends, beyond rounding, even if that value had no events. That test covers every gap that the data fixes, though a flagged effect has no trend of its own.
17. A factor that never varied gets the same refusals in any units.

## Other rules
- Times tie only if they're exactly equal, so round any that were computed. They may be negative, except for events on the `:log_time` scale.
- A censored span of no length is accepted, and is never at risk.
- Factors must have different names, and a fit needs at least one event.
- In deciding what's infinite or redundant, two spans rank level if they differ by less than about 1e-11 of the factors' typical spread (or of their own distance from the median, if that's more), or 1e-15 of a factor's whole range.
- A fit fails, and names the factor, if one is nearly but not exactly redundant (to about one part in a million), or if an effect is finite but so flat that rounding hides its peak. One span with a huge value in two factors, such as 99999999, can make them nearly redundant. Beside an infinite effect, a copy that's right to about 1e-7 of its spread is refused or left out, even if its rounding happens to order the events.
- A finite multiplier or its interval may overflow to infinity or 0 if its factor's unit is far too large. Its `coefficient` still has the figure. If that or its standard error is too large to hold in the factor's own units, the fit fails as `:ill_conditioned`. Just short of that, a trend's `change` may overflow to infinity.
- A small sample with extreme values may also fail as `:ill_conditioned`.
- A fit that uses all its steps fails as `:out_of_steps` only if its last step still gained. Otherwise it's `:nearly_infinite`, though more steps may yet cross the flat stretch.
- Two cases are comparable if their gap along each infinite or redundant effect is less than about 1e-9 of the factors' typical spread (or of their own distance from the median, if that's more). Two groups whose effects are both infinite are still comparable if the data fixes the gap between them. A new case that's about a billion spreads out on a finite factor is comparable with every case, and the owner accepts that limit.
- A prediction is refused for a case that breaks the relation which made a factor redundant.
- A factor never varied if the spans that are at risk in each stratum share one value of it. Two of its values are the same if they differ by less than about 1e-15 of their size, so only 0 is the same as 0. Two cases that differ in nothing else are still refused, by rule 14.
- Survival only falls at its stratum's event times. So it stays level through a gap in which no case was watched, and is 1 with no interval before the first event, or in a stratum that has none.
- A pooled survival of exactly 1% hasn't run out, and nor has one within rounding of that, which is about 2e-16 of it for each event time.
- Each effect's trend is tested at the significance level by itself, with no correction for how many there are.
- An effect has no trend if a change in it would look exactly like a change in the others. Its warning says that the data can't show whether it holds steady.
- The other effects may take a new course in each stage. There are up to 16 in each stratum that has a sixteenth of the events, and up to 16 that the others share, with about 30 events or more for each factor, so in a small sample they may only follow straight lines.
- A stratum's own coefficients only move from the fit's as far as the differences between all the strata bear out. An effect clearly harms or helps in a stratum if its p-value there is below 0.01.
- Whether the Kaplan-Meier scale is refused goes by all the spans together, even if the strata have their own timelines.
- An effect reverses only if it's significant on both sides of its crossing. Otherwise it fades or grows, by whether its average moves toward or away from a multiplier of 1.
- With names, it's the more cautious standard error that has to fit in the factor's own units. So in units that are just short of overflowing, naming the cases can bring `:ill_conditioned`.
- By cases, the test of all factors is taken where every multiplier is 1. No effect has run there, so it uses the whole risk sets, and counts the infinite effects as its degrees of freedom do.
- In the tests of all factors and of all trends, a direction in which no case has a share adds nothing, as when there are fewer cases than factors. Shares below about a millionth of the unnamed score's standard error pass for none.
- With Efron's ties, a case's weight counts as it does in R: each of the tied events' draws from the risk set has their mean weight.
- A fit with a case's duration among its factors may take at most about ten times as long as an ordinary one.
- The owner accepts the time taken by adjoining rows that are each named as a case, and the limits that README.md lists as accepted.
- A comparison is refused if a list doesn't have one finite number for each factor. The first list is checked first, and a list's length before its values.
- A comparison is refused if it depends on an infinite or redundant effect, and doesn't say which way it would run. It's given if the data fixes it, even when the factors in which the cases differ are flagged.
- In a comparison, a gap along an infinite or redundant effect passes for rounding if it's less than about 1e-9 of the cases' whole gap, in the factors' typical spreads. It never does if they differ in just one flagged factor, and that's infinite or is their only difference. Cases less than about a millionth of a spread apart may be refused, if their own rounding breaks a redundant factor's relation.
- A comparison's value or interval may overflow to infinity or 0, as an effect's may.
