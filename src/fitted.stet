// What comparisons and predictions need of a fit.

import math
import ./cases { Cases, WhitenedShares }
import ./estimability { Estimability }
import ./newton { Point }
import ./runaways { Limit }
import ./units { Units }

pub type Fitted {
  pub readonly peak: Point,
  pub readonly estimability: Estimability,
  by_cases: Frozen<WhitenedShares>?,  // It's none if the cases aren't named.
}

pub fn Fitted.of(take units: Units, limit: Limit, take peak: Point, named: Cases?) -> Fitted {
  claim identical(result.estimability.fates, limit.fates)

  by_cases = named.map(each => each.whitened)
  Fitted { peak, estimability: Estimability.of(units, limit), by_cases }
}

// Of the coefficients' sum over a gap. With names, it's the one by cases if that's more cautious.
pub fn Fitted.standard_error(self, gap: [F64]) -> F64 {
  whitened = @peak.information.whiten(gap)
  by_events = math.dot(whitened, whitened)
  by_cases = @by_cases else return by_events.sqrt()
  max(by_events, by_cases.variance_along(whitened)).sqrt()
}
