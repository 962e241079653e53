// Picks the stages in which a factor's slope is tested.
//
// That's usually all of them. But if the factor clearly harms on one track and helps on another, a
// fade on both has slopes that cancel. Then the tracks on each side of 0 are tested apart.

import ./lines { Contrast, Evidence }
import ./pools { Track }
import ./stages { Stage }
import ./statistics

// The evidence for a slope on some tracks, on which the factor's mean coefficient is
// `coefficient`. It's the clearest of `tried` sides.
pub data Side {
  tracks: List<Track>,
  coefficient: F64,
  evidence: Evidence,
  slope: Contrast,
  tried: Size,
}

// A factor clearly harms or helps on a track if its p-value there is below this.
const clear_p_value = 0.01

// `parts` has the factor's evidence in each stage, where its coefficient is held steady. Returns
// none if the data can't show a slope.
pub fn clearest(steady: [Stage], factor: Size, parts: [Evidence]) -> Side? {
  var means = Map<Track, WeightedMean>()
  for i, stage in steady {
    edit mean = means.get_or_insert(stage.track, WeightedMean {})
    weight = parts[i].information.at(0, 0)
    mean.sum += weight * stage.pieces.sum(piece => piece.coefficients[factor])
      / F64(stage.pieces.size)
    mean.weight += weight
  }

  clear = means.values().filter(mean => mean.p_value() < clear_p_value)
  are_opposed = clear.any(mean => mean.sum > 0.0) and clear.any(mean => mean.sum < 0.0)
  sides = means.entry_list().group_by(each => are_opposed and each.value.sum > 0.0).values()
  found = sides.filter_map(side => {
    tracks = side.map(each => each.key)
    evidence = Evidence.total(List.filled_by(steady.size, i => {
      if tracks.has(steady[i].track) { parts[i] } else { Evidence.blank(steady[i].sloped) }
    }))

    coefficient = side.sum(each => each.value.sum) / side.sum(each => each.value.weight)
    some(Side {
      tracks,
      coefficient,
      slope: try evidence.contrast([0, 1]),
      evidence,
      tried: sides.size,
    })
  })

  found.max_by(side => side.slope.score.abs())
}

// The mean of a coefficient over some stages, each weighted by its information there, is
// `sum` over `weight`.
data WeightedMean { sum: F64 = 0.0, weight: F64 = 0.0 }

fn WeightedMean.p_value(self) -> F64 { statistics.wald_p_value(@sum, @weight.sqrt()) }
