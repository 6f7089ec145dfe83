// Chooses which band to clean when the log is full.
//
// Taking the fullest band does badly on clustered updates. That's usually the band still being
// revised, so it's rewritten again and again while finished work clogs the log. We take the band
// whose updates have waited longest in total, which favours backlogs that are both large and old.

import ./log_map { Backlog }
import ./marker { Sequence }

// Only a backlog of at least average size is chosen, so no order of updates can make a rewrite
// clear less than a band's share of the log.
pub fn band_to_clean(backlogs: [Backlog], now: Sequence) -> Size {
  require backlogs.size > 0
  claim backlogs[result].entries.size * backlogs.size
    >= backlogs.sum(backlog => backlog.entries.size)

  pending = backlogs.sum(backlog => backlog.entries.size)
  average = pending.ceil_div(backlogs.size)
  best = backlogs.find_max_by(backlog => (backlog.entries.size >= average, backlog.total_wait(now)))
  best else panic("there is a band")
}
