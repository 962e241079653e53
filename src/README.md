# A map of src/
Start at `fit` in ../cox.stet, which goes through the first five jobs below in order. Each file begins with what it's for.

| Job | Files |
|-|-|
| Check what's given | spans, inputs, naming, problems |
| Turn spans into cohorts | preparing, which calls joining, units and cohorts; strata; risk_sets, summaries |
| Flag infinite and redundant effects | runaways, redundancy, ranking, cones |
| Find the best coefficients, and the named cases' pulls on them | newton, likelihood, moments, draws; cases, rosters, shares, averages |
| Test whether effects hold steady | trends, which leads; histories, pools, pool_coefficients, timelines; stages, refits, climbs; lines, sides, trend_shares |
| Report the effects | effects, reports |
| Compare and predict | fitted, estimability, majorities; comparisons; baselines, predictions, curves; curve_pulls, ledgers |
| Do arithmetic | vectors, matrices, scaled_sums, statistics |
| Prove | head_counts says what it means to have the same risk sets, and proofs/ has every lemma, as a part of its module. ../proved.stet has the laws that span several calls. |

## Terms
| Term | What it means here |
|-|-|
| risk set | The spans of one cohort that are at risk at one event time. A *table* holds all of a cohort's. |
| cohort | Spans that are only compared with each other. A *whole* one is a stratum, and an infinite effect may split it. |
| roster | A cohort's risk sets again, with the named case of each span. |
| term, draw | A term is what one event time adds to the likelihood. Each of the events that are tied at it is a draw. |
| the fit's units | Each factor less its stratum's median, over its typical spread. |
| upset | An event whose case ranked below another at risk, along some direction of the coefficients. |
| limit, fate | The limit is what's left to fit once the infinite effects have run. A factor's fate is finite, infinite or redundant. |
| free, blind spot | A free factor has a coefficient that the limit can fit. Each other has a blind spot, which is a direction in which the likelihood never changes. |
| peak | The best coefficients, with the likelihood there. |
| share, pull | A named case's share is its part of a score. Its pull is how fast a figure moves with its weight. |
| timeline, window | A timeline places event times from 0 to 1 on the time scale. A window is a stretch of those times. |
| pool, track, side | Cohorts nest in pools, pools in tracks and tracks in sides, as histories.stet shows. A stratum is *large* or *small*, and a pool is *major* or *minor*. |
| stage, piece | A stage is an early or late part of a track's events. It has a piece of each of the track's pools. |
| gap, comparison | A gap is one case's factors less another's. A comparison is the multiplier for a gap. |
| comparable, majority | Two cases are comparable if no blind spot separates them. A stratum's majority is its ordinary cases, as ../README.md defines them. |

## Tests
A module's own tests are beside it. Those in ../tests use the package as a caller would, and share these files:
- **Data:** samples has published trials and small general samples, plans the 21 subscribers, machines the named machines, and tiny and awkward the samples with infinite effects. lifetimes draws new cases.
- **Helpers:** fits makes, reads and compares fits.
- **Slow models:** plain, plain_pools, plain_trends and plain_weights. They call none of this code, and have to stay apart from it.
