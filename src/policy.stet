// Chooses which band to clean when a write or a revision needs more free slots than the log has.
//
// Cleaning frees a backlog's slots until the band has filled as many again, so it's worth the
// square of the backlog's size, over the rate at which that band is updated. Two things hint at
// that rate. A band that was updated a moment ago is probably still being worked on, and one that
// has had much cleaned out of it lately is probably a hot spot.

import ./log_map { Backlog, LogMap }
import ./marker { Sequence }

// That covers the standard disk's bands. The best of so many is nearly as good as the best of all.
const most_compared = 256

// Only a backlog of at least average size is chosen, so no order of updates can make a rewrite
// clear less than a band's share of the pending updates. If there are too many of those to compare,
// each `turn` takes another sample of them.
pub fn band_to_clean(log: LogMap, now: Sequence, turn: Int) -> Size {
  require log.backlogs.size > 0
  claim log.backlogs[result].entries.size * log.backlogs.size
    >= log.backlogs.sum(backlog => backlog.entries.size)

  // A disk with very many bands makes a choice for nearly every update.
  claim worth.calls.size <= 256

  pending = log.ranking.total
  candidates = log.ranking.with_at_least(pending.ceil_div(log.backlogs.size))
  var best = candidates.first() else panic("some backlog is at least average")
  var best_worth = -1.0
  stride = candidates.size.ceil_div(most_compared)
  for compared in 0..min(candidates.size, most_compared) {
    band = candidates[(turn + compared * stride).floor_mod(candidates.size)]
    band_worth = worth(log.backlogs[band], now, F64(pending))
    if band_worth > best_worth or (band_worth == best_worth and band < best) {
      (best, best_worth) = (band, band_worth)
    }
  }

  best
}

// `pending` is the number of updates in the whole log. Its fractions were found by trying bursts,
// patches, hot spots and scattered updates. Doubling or halving either makes little difference.
fn worth(backlog: Backlog, now: Sequence, pending: F64) -> F64 {
  size = F64(backlog.entries.size)
  idle = F64(now - backlog.newest)
  size * size * idle / ((idle + pending / 16.0) * (F64(backlog.cleared_lately) + pending / 32.0))
}
