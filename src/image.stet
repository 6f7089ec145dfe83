// The disk format, for the proofs: which tiles a disk holds, going by its bytes alone. None of this
// is built, and none of it calls the code that it's used to check.

import ../drive { sector_size }
import ./assumptions { Surface }
import ./disk { Disk }
import ./layout { Area, Layout, an_area_is_on_the_disk, areas_are_apart }
import ./log_map { Entry, LogMap }
import ./marker { Generation, Marker, Sequence }

part proofs/areas, proofs/changes, proofs/cleaning, proofs/format, proofs/owners
part proofs/reads, proofs/recovery, proofs/revisions, proofs/rewrites, proofs/updates

pub spec data Image { layout: Layout, surface: Surface }

pub spec fn Image.of(disk: Disk, layout: Layout) -> Image { Image { layout, surface: disk.now } }

// The image that the disk's next write will leave.
pub spec fn Image.next(disk: Disk, layout: Layout) -> Image {
  Image { layout, surface: disk.next() }
}

pub spec fn Image.fits(self) -> Bool {
  opaque
  @layout.is_for(@surface.shape) and @surface.bytes.size == @surface.shape.size()
}

pub spec fn Image.bytes_in(self, area: Area) -> [u8] {
  opaque
  if not @layout.has(area) { return [] }
  part_of(@surface.bytes, @layout.start_of(area), @layout.sectors_of(area))
}

// Some whole sectors of these bytes.
pub spec fn part_of(bytes: [u8], first: Int, sectors: Int) -> [u8] {
  (start, end) = (first * sector_size, (first + sectors) * sector_size)
  if 0 <= start <= end <= bytes.size { bytes[start..end] } else { [] }
}

pub spec fn Image.marker_in(self, area: Area) -> Marker? {
  opaque
  if @layout.has(area) { @surface.marker_at(@layout.start_of(area)) } else { none }
}

pub spec fn Image.is_erased(self, area: Area) -> Bool {
  opaque

  claim if result { @marker_in(area) is none }

  not @layout.has(area) or @surface.is_blank(@layout.start_of(area))
}

pub spec fn Image.is_torn(self, area: Area) -> Bool {
  @marker_in(area) is none and not @is_erased(area)
}

// It's safe to write any slot's marker, or the spare's.
pub spec fn Image.has_no_tear(self) -> Bool { @has_no_tear_from(0) }

// The same, leaving out the slots before `first`.
pub spec fn Image.has_no_tear_from(self, first: Int) -> Bool {
  opaque
  every area: Area {
    if area is :spare_marker or (area is :slot_marker(slot) and first <= slot < @layout.slots) {
      not @is_torn(area)
    }
  }
}

pub spec fn Image.header(self) -> [u8] {
  opaque
  part_of(@surface.bytes, 0, @layout.header_sectors)
}

// The number of the latest opening or format, or 0 on an old disk.
pub spec fn Image.generation(self) -> Generation { max(@generation_in(0), @generation_in(1)) }

pub spec fn Image.generation_in(self, place: Int) -> Generation {
  if @marker_in(:owner(place)) is some(:owner(generation)) { generation } else { 0 }
}

pub spec fn Image.has_same_owner(self, now: Image) -> Bool {
  now.header() == @header() and now.generation() == @generation()
}

// What a block holds: its newest copy in the log, or else its part of its band.
pub spec fn Image.tile(self, block: Size) -> [u8] {
  opaque
  match @newest(block) {
    some(entry) => @bytes_in(:slot(entry.slot))
    none => @home_in(@band(@layout.band_of(block)), block)
  }
}

pub spec fn Image.home_in(self, band: [u8], block: Size) -> [u8] {
  sectors = @layout.block_sectors
  part_of(band, block % @layout.blocks_per_band * sectors, sectors)
}

// The spare stands in for a band until its rewrite is finished.
pub spec fn Image.band(self, band: Int) -> [u8] {
  if @is_unfinished(band) { @bytes_in(:spare) } else { @bytes_in(:band(band)) }
}

pub spec fn Image.is_unfinished(self, band: Int) -> Bool {
  @marker_in(:spare_marker) is some(:saved(saved, through))
    and saved == band
    and @marker_in(:band_marker(band)) != :merged(saved, through)
}

// The band holds its updates up to this one.
pub spec fn Image.merged_through(self, band: Int) -> Sequence {
  if @marker_in(:spare_marker) is some(:saved(saved, through)) and saved == band { return through }
  if @marker_in(:band_marker(band)) is some(:merged(_, through)) { through } else { 0 }
}

// While a revision is unfinished, this is the number of the last update before it.
pub spec fn Image.revising_after(self) -> Sequence? {
  if @marker_in(:spare_marker) is some(:revising(after)) { after } else { none }
}

// The update is part of an unfinished revision, so it doesn't count.
pub spec fn Image.is_staged(self, sequence: Sequence) -> Bool {
  @revising_after() is some(after) and sequence > after
}

// The slot has the marker of such an update.
pub spec fn Image.has_staged(self, slot: Int) -> Bool {
  @marker_in(:slot_marker(slot)) is some(:update(_, sequence)) and @is_staged(sequence)
}

// The number of the update of this block that a slot holds, or 0 if it holds none that counts.
pub spec fn Image.sequence_in(self, slot: Int, block: Size) -> Sequence {
  match @marker_in(:slot_marker(slot)) {
    some(:update(updated, sequence)) if updated == block and not @is_staged(sequence) => sequence
    else => 0
  }
}

// The block's latest update in the log, unless its band holds that already.
pub spec fn Image.newest(self, block: Size) -> Entry? {
  opaque

  claim @is_newest_from(0, block, result)

  @newest_from(0, block)
}

spec fn Image.is_newest_from(self, first: Int, block: Size, newest: Entry?) -> Bool {
  through = @merged_through(@layout.band_of(block))
  match newest {
    none => every slot in first..@layout.slots { @sequence_in(slot, block) <= through }
    some(entry) => first <= entry.slot < @layout.slots
      and @sequence_in(entry.slot, block) == entry.sequence > through
      and every slot in first..@layout.slots { @sequence_in(slot, block) <= entry.sequence }
  }
}

// The same as `newest`, leaving out the slots before `first`.
pub spec fn Image.newest_from(self, first: Size, block: Size) -> Entry? {
  opaque

  decreases @layout.slots - first
  claim @is_newest_from(first, block, result)

  if first >= @layout.slots { return none }
  later = @newest_from(first + 1, block)
  sequence = @sequence_in(first, block)
  if sequence <= @merged_through(@layout.band_of(block)) { return later }
  if sequence < (later?.sequence else 0) { return later }
  Entry { slot: first, sequence }
}

// No update of the block has a higher number than this.
pub spec fn Image.version(self, block: Size) -> Sequence {
  @newest(block)?.sequence else @merged_through(@layout.band_of(block))
}

pub spec fn Image.is_stale(self, block: Size, sequence: Sequence) -> Bool {
  sequence <= @merged_through(@layout.band_of(block)) or sequence < @version(block)
}

// What's true of a formatted disk at every moment, even in the middle of a write.
pub spec fn Image.is_sound(self) -> Bool {
  @fits()
    and @marker_in(:label) is some(:label(size, _))
    and size == @layout.block_sectors * sector_size
    and @has_sound_bands()
    and @has_sound_log()
}

pub spec fn Image.has_sound_bands(self) -> Bool {
  opaque
  is_spare_sound = match @marker_in(:spare_marker) {
    none | some(:revising(_)) => true
    some(:saved(band, _)) => band < @layout.bands
    else => false
  }

  is_spare_sound and every band in 0..@layout.bands {
    @is_unfinished(band)
      or (@marker_in(:band_marker(band)) is some(:merged(named, _)) and named == band)
  }
}

pub spec fn Image.has_sound_log(self) -> Bool {
  opaque
  every slot in 0..@layout.slots { @has_sound_slot(slot) }
}

spec fn Image.has_sound_slot(self, slot: Size) -> Bool {
  match @marker_in(:slot_marker(slot)) {
    none => true
    some(:update(block, sequence)) => @layout.band_of(block) < @layout.bands
      and (@is_staged(sequence)
        or @is_stale(block, sequence)
        or @newest(block) == Entry { slot, sequence })
    else => false
  }
}

// No rewrite is unfinished.
pub spec fn Image.has_whole_bands(self) -> Bool {
  not (@marker_in(:spare_marker) is some(:saved(band, _)) and @is_unfinished(band))
}

// No rewrite or revision is unfinished.
pub spec fn Image.is_at_rest(self) -> Bool { @has_whole_bands() and @revising_after() is none }

pub spec fn Image.has_same_tiles(self, now: Image) -> Bool {
  every block: Size { now.tile(block) == @tile(block) }
}

pub spec fn Image.has_same_tiles_but(self, now: Image, block: Int) -> Bool {
  every other: Size { other == block or now.tile(other) == @tile(other) }
}

// The map has each block's newest copy, filed under its own band, and nothing else.
pub spec fn Image.is_mapped_by(self, log: LogMap) -> Bool {
  opaque
  log.backlogs.size == @layout.bands and every band, backlog in log.backlogs {
    every block: Size {
      backlog.entries.get(block)
        == if @layout.band_of(block) == band { @newest(block) } else { none }
    }
  }
}

pub spec fn Image.has_no_update_after(self, sequence: Sequence) -> Bool {
  every block: Size { @version(block) <= sequence }
}
