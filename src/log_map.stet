// The map in memory that says which slot of the log has each block's newest copy. It's kept by
// band, so that a rewrite finds its updates without a search.

import ./marker { Sequence }
import ./ranking { Ranking }

pub data Entry { slot: Size, sequence: Sequence }

pub type Backlog {
  // A band's pending updates, by block.
  pub readonly entries: Map<Size, Entry> = Map(),
  pub readonly newest: Sequence = 0,

  // How many updates have been cleared from the band, with older ones counting for less.
  pub readonly cleared_lately: Int = 0,
}

pub type LogMap {
  pub readonly backlogs: List<Backlog>,
  pub readonly ranking: Ranking,
  free: List<Size>,
}
  claim @ranking.sizes == @backlogs.map(backlog => backlog.entries.size)

// How many times a slot is listed, as free or as some block's copy.
pub spec fn LogMap.listings(self, slot: Int) -> Int {
  claim result >= 0

  @free.count(each => each == slot)
    + @backlogs.sum(backlog => backlog.entries.values().count(entry => entry.slot == slot))
}

pub spec fn LogMap.entry(self, band: Int, block: Size) -> Entry? {
  if 0 <= band < @backlogs.size { @backlogs[band].entries.get(block) } else { none }
}

// The newer of the block's known copy and this one, if there's either.
pub spec fn LogMap.newer(self, band: Int, block: Size, found: Entry?) -> Entry? {
  entry = found else return @entry(band, block)
  if @entry(band, block) is some(known) and known.sequence > entry.sequence { known } else { entry }
}

// Whether `now` has the newer of a block's two copies, and is otherwise the same.
pub spec fn LogMap.records(self, now: LogMap, band: Int, block: Size, entry: Entry) -> Bool {
  newer = @newer(band, block, entry)
  now.backlogs.size == @backlogs.size and every other_band: Int {
    every other: Size {
      now.entry(other_band, other)
        == if other_band == band and other == block { newer } else { @entry(other_band, other) }
    }
  }
}

// Whether `now` has none of this band's updates, and is otherwise the same.
pub spec fn LogMap.clears(self, now: LogMap, band: Int) -> Bool {
  now.backlogs.size == @backlogs.size and every other, backlog in now.backlogs {
    if other == band {
      backlog.entries.is_empty()
    } else {
      identical(backlog.entries, @backlogs[other].entries)
    }
  }
}

pub spec fn LogMap.has_backlog(self, band: Size) -> Bool {
  band < @backlogs.size and @backlogs[band].entries.size > 0
}

pub proof fn a_full_log_has_updates(log: LogMap) {
  claim if log.free_slots() == 0 and log.listings(0) > 0 {
    log.backlogs.sum(backlog => backlog.entries.size) > 0
  }
}

pub proof fn a_short_free_list_means_updates(log: LogMap, slots: Size) {
  claim if log.free_slots() < slots and every slot in 0..slots { log.listings(slot) > 0 } {
    log.backlogs.sum(backlog => backlog.entries.size) > 0
  }

  if log.backlogs.sum(backlog => backlog.entries.size) > 0 { return }
  if not every slot in 0..slots { log.listings(slot) > 0 } { return }
  each_slot_takes_a_place(log.free, slots)
}

proof fn each_slot_takes_a_place(free: [Size], slots: Size) {
  require every slot in 0..slots { free.count(each => each == slot) > 0 }
  decreases slots
  claim free.count(each => each < slots) >= slots

  if slots == 0 { return }
  each_slot_takes_a_place(free, slots - 1)
}

pub proof fn an_entry_is_listed(log: LogMap, band: Size, block: Size) {
  claim if log.entry(band, block) is some(entry) { log.listings(entry.slot) >= 1 }
}

// It has this many bands, and no updates.
pub spec fn LogMap.is_empty(self, bands: Int) -> Bool {
  @backlogs.size == bands and every backlog in @backlogs { backlog.entries.is_empty() }
}

// Returns a map that has no slots yet. Give it each one, by `record` or `release`.
pub fn LogMap.new(bands: Size) -> LogMap {
  claim result.is_empty(bands)
  claim every slot: Int { result.listings(slot) == 0 }

  LogMap { backlogs: List.filled(bands, Backlog {}), ranking: Ranking(bands), free: [] }
}

pub fn LogMap.find(self, band: Size, block: Size) -> Entry? {
  claim result == @entry(band, block)

  @backlogs[band].entries.get(block)
}

pub fn LogMap.free_slots(self) -> Size { @free.size }

// Hands out a slot that holds nothing of value, or returns none if the log is full.
pub fn LogMap.take_slot(edit self) -> Size? {
  claim identical(@backlogs, old @backlogs)
  claim (result is none) == (old @free.size == 0)
  claim every slot: Int {
    @listings(slot) == (old self).listings(slot) - Int(result is some(taken) and taken == slot)
  }

  @free.pop()
}

pub fn LogMap.release(edit self, freed: Size) {
  claim every slot: Int {
    @listings(slot) == (old self).listings(slot) + Int(slot == freed)
  }

  @free.push(freed)
}

// Notes a copy of a block. If it now has two, the older one's slot is freed. Recovery finds copies
// in any order, so that may be this one.
pub fn LogMap.record(edit self, band: Size, block: Size, entry: Entry) {
  claim (old self).records(self, band, block, entry)
  claim every slot: Int {
    @listings(slot) == (old self).listings(slot) + Int(slot == entry.slot)
  }

  edit backlog = @backlogs[band]
  if backlog.entries.get(block) is some(known) {
    if known.sequence > entry.sequence {
      @free.push(entry.slot)
      return
    }

    @free.push(known.slot)
  } else {
    @ranking.add_one(band)
  }

  backlog.entries[block] = entry
  backlog.newest = max(backlog.newest, entry.sequence)
}

// Forgets all of a band's updates, and frees their slots.
pub fn LogMap.clear_band(edit self, band: Size) {
  claim @backlogs[band].entries.is_empty()
  claim @free.size == old @free.size + (old @backlogs)[band].entries.size
  claim every other, backlog in @backlogs {
    other == band or identical(backlog, (old @backlogs)[other])
  }

  claim every slot: Int { @listings(slot) == (old self).listings(slot) }

  edit backlog = @backlogs[band]
  for _, entry in backlog.entries { @free.push(entry.slot) }
  backlog.cleared_lately += backlog.entries.size
  backlog.entries = Map()
  @ranking.clear(band)
}

// Halves what each band has had cleared so far, so that a spot that has cooled is forgotten.
pub fn LogMap.fade_history(edit self) {
  claim every band, backlog in @backlogs {
    identical(backlog.entries, (old @backlogs)[band].entries)
  }

  claim every slot: Int { @listings(slot) == (old self).listings(slot) }

  for edit backlog in @backlogs { backlog.cleared_lately /= 2 }
}
