# Notes

## Open questions
- **Is a case at risk at the very time that it enters or leaves?** SPEC.md says "after it enters and until it leaves". That's read as `start < time <= stop`, so an event at the time of entry is refused.
- **Can a case have several events?** Spans carry no case id, so nothing stops it, but the intervals then assume that its events are independent.
- **What should be predicted for a case whose risk depends on an infinite effect?** The prediction is refused, since it would promise certain survival or certain failure.

## Rules that must always hold
1. A case counts as at risk only after it enters and until it leaves, only in its own stratum, and only once at each event.
2. Splitting a span into adjoining pieces with the same factors changes no risk set, and so changes no result by more than rounding.
3. An effect that runs toward infinity is flagged and gets no ordinary interval. One that's merely large isn't flagged.
4. The multipliers that I'm given are the ones that fit my data best. If they can't be found, I'm told so.
5. Predicted survival stays between 0 and 1, never rises, and isn't given for a time or a case that the data says nothing about.
6. An effect that clearly fades or grows gets a warning that says which, and a steady one is warned about only as often as the significance level allows.
7. Bad data is refused, with its position. It's never skipped.
