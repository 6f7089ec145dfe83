// Chooses which band to clean when the log is full.
//
// Cleaning frees a backlog's slots until the band has filled as many again, so it's worth the
// square of the backlog's size, over the rate at which that band is updated. Two things hint at
// that rate. A band that was updated a moment ago is probably still being revised, and one that has
// had much cleaned out of it lately is probably a hot spot.

import cost
import ./log_map { Backlog }
import ./marker { Sequence }

// Only a backlog of at least average size is chosen, so no order of updates can make a rewrite
// clear less than a band's share of the log.
pub fn band_to_clean(backlogs: [Backlog], now: Sequence) -> Size {
  require backlogs.size > 0
  claim backlogs[result].entries.size * backlogs.size
    >= backlogs.sum(backlog => backlog.entries.size)

  // A disk with very many bands makes a choice for nearly every update.
  claim cost.steps() <= 1000

  pending = backlogs.sum(backlog => backlog.entries.size)
  average = pending.ceil_div(backlogs.size)
  var best: Size? = none, best_worth = 0.0
  for band, backlog in backlogs {
    if backlog.entries.size < average { continue }
    band_worth = worth(backlog, now, F64(pending))
    if best is none or band_worth > best_worth { (best, best_worth) = (band, band_worth) }
  }

  best else panic("some backlog is at least average")
}

// The fractions of the log were found by trying bursts, patches, hot spots and scattered updates.
// Doubling or halving either makes little difference.
fn worth(backlog: Backlog, now: Sequence, log_slots: F64) -> F64 {
  size = F64(backlog.entries.size)
  idle = F64(now - backlog.newest)
  size * size * idle
    / ((idle + log_slots / 16.0) * (F64(backlog.cleared_lately) + log_slots / 32.0))
}
