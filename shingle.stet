// Ordinary block reads and writes on a shingled disk, which survive power cuts.
//
// An update goes into a free slot of a log in the unshingled region. When too few slots are free, a
// band is rewritten with all of its pending updates, which frees theirs. A revision is many updates
// that count all at once.
//
// This file has the public calls and their claims. Its parts, in src/store/, carry them out.

pub module

import ./drive { Drive, PowerLost, sector_size }
import ./src/bands
import ./src/disk { Disk }
import ./src/header
import ./src/image { Image }
import ./src/layout { Area, Layout, label_sector }
import ./src/log_map { Entry, LogMap }
import ./src/marker { Dimensions, Marker, Sequence, dimensions_of }
import ./src/policy

part src/store/cleaning, src/store/formatting, src/store/invariants
part src/store/opening, src/store/revisions, src/store/updates

pub type Misfit = layout.Misfit
pub type Corrupt = marker.Corrupt

// A disk whose first sector is damaged fails with this too, so don't format on this alone.
pub data NotFormatted {}

NotFormatted is Shown {
  fn text(self) -> Text { "the disk isn't formatted" }
}

pub data WrongGeometry {}

WrongGeometry is Shown {
  fn text(self) -> Text {
    "the disk's geometry isn't the one that it was formatted with"
  }
}

// One entry of a revision.
pub data Update { block: Int, contents: List<u8> }

// A call that's refused changes nothing.
pub type Refusal =
  | no_such_block(Int)
  | wrong_size(Size)
  | needs_recovery
  | out_of_date
  | too_many_blocks(limit: Size)

Refusal is Shown {
  fn text(self) -> Text {
    match self {
      :no_such_block(block) => "there is no block {block}"
      :wrong_size(size) => "{size} bytes isn't the size of a block"
      :needs_recovery => "a write was interrupted, so the store has to be opened again"
      :out_of_date => "this store is out of date, since another has opened or formatted its disk"
      :too_many_blocks(limit) => "the most blocks that a revision can hold is {limit}"
    }
  }
}

// Where the power failed in a write or a revision, which says where to find the tiles afterwards.
type Interruption =
  | in_rewrite(band: Size)  // The band may be ruined, but the band buffer has all of its tiles.
  | in_last_sector(updates: Map<Size, Entry>)  // Only the disk knows whether these count.
  | elsewhere  // Every tile is where the map says.

// A Store remembers what's on its disk, so it mustn't be used with another disk. It refuses reads,
// writes and revisions once another Store has opened or formatted its own.
pub unique type Store {
  layout: Layout,
  log: LogMap,
  disk: Disk = Disk(),
  header: List<u8> = [],  // The disk's header, as this Store left it.
  last_sequence: Sequence = 0,
  band_buffer: List<u8> = [],  // It's empty until the first rewrite.

  // Once this is set, the disk may need recovery, so the Store only reads.
  interruption: Interruption? = none,

  // How many bands this Store has rewritten to make room in the log.
  pub readonly rewrites: Int = 0,
}
  claim every pub method {
    if (old self).accounts_for_slots() { @accounts_for_slots() }
  }
  // Each call leaves what the next call needs, or else what recovery does.
  claim every pub method {
    if (old self).is_ready() and @disk.is_faithful {
      @layout == old @layout and @image().is_sound() and (@can_still_read() or @is_ready())
    }
  }
  // An interrupted Store stays just as it is, and never writes again.
  claim every pub method {
    if (old self).is_interrupted() { identical(self, old self) and Drive.write never called }
  }

// Erases the disk, and returns a store whose blocks are all zeros.
pub fn Store.format(block_size: Int = 4096) -> Store fails Misfit | PowerLost uses Drive {
  claim if succeeds { not result.is_interrupted() and result.accounts_for_slots() }

  // The Store has this disk's layout, and is just as erasing it left it.
  claim if succeeds {
    last Store.erase(erased) returned _
      and identical(result, erased)
      and any Drive.geometry() returned shape { result.layout == Layout(shape, block_size) }
  }

  // The label is given this disk's geometry.
  claim before Store.erase(_, recorded) {
    any Drive.geometry() returned shape { recorded == dimensions_of(shape) }
  }

  claim never uses Drive.write except [Store.erase]
  claim if fails Misfit { Drive.write never called }
  claim (fails Misfit) == (Layout.new failed _)
  claim (fails PowerLost) == (Drive.read failed _ or Drive.write failed _)

  geometry = Drive.geometry()
  var store = Store.without_slots(Layout(geometry, block_size))
  store.erase(dimensions_of(geometry))
  store
}

// Takes a formatted disk over from its earlier Stores, and recovers from the power cut, if there
// was one. If the power is lost again meanwhile, just call this again.
pub fn Store.open() -> Store fails NotFormatted | WrongGeometry | Corrupt | PowerLost uses Drive {
  claim if succeeds { not result.is_interrupted() and result.accounts_for_slots() }

  // The Store has the layout for this disk and its label, and is just as recovery left it.
  claim if succeeds {
    last Store.recover(recovered) returned _
      and identical(result, recovered)
      and any Drive.geometry() returned shape {
        is_old = result.layout.is_old()
        formatted = if is_old { none } else { some(dimensions_of(shape)) }
        result.layout == Layout(shape, result.block_size(), is_old)
          and Disk.read_marker(_, label_sector) returned some(
            :label(result.block_size(), formatted)
          )
      }
  }

  claim never uses Drive.write except [Store.recover]

  // A disk that has another shape than its label's is refused, and nothing is written to it.
  claim (fails WrongGeometry) == has_changed_shape()
  claim before Store.recover(_) {
    read_label() returned _ and Drive.geometry called and not has_changed_shape()
  }

  // It fails only if the disk does, or the label is missing or doesn't suit it, or recovery does.
  claim (fails PowerLost) == (Drive.read failed _ or Drive.write failed _)
  claim if fails NotFormatted(_) {
    any Disk.read_marker(_, sector) returned label {
      sector == label_sector and label is not some(:label(_, _))
    }
  }

  claim if fails Corrupt(_) { Layout.new failed _ or Store.recover failed _ }

  some(:label(block_size, formatted)) = read_label() else fail NotFormatted {}
  geometry = Drive.geometry()
  if formatted is not none and formatted != dimensions_of(geometry) { fail WrongGeometry {} }
  found = Layout(geometry, block_size, is_old: formatted is none) catch _ {
    fail Corrupt { sector: label_sector }
  }

  var store = Store.without_slots(found)
  store.recover()
  store
}

// Blocks are numbered from 0.
pub fn Store.blocks(self) -> Size { @layout.blocks() }

pub fn Store.block_size(self) -> Size { @layout.block_size() }

// The most blocks that one revision may hold, however full the log is.
pub fn Store.revision_limit(self) -> Size {
  claim 1 <= result <= @layout.slots

  min(@layout.slots, @blocks())
}

// Returns what was last written to a block. An interrupted Store gives what the next opening will
// find, which is what the block held before that call, unless the call landed in its last sector.
pub fn Store.read(self, block: Int) -> List<u8> fails Refusal | PowerLost uses Drive {
  claim @is_refused_rightly(block, @block_size(), fails Refusal)
  claim (fails PowerLost) == (Drive.read failed _)
  claim if succeeds and (@is_ready() or @can_still_read()) and @disk.now.gave_every_read() {
    result == @image().tile(block)
  }

  claim never uses Drive.write

  var contents = List.filled(@block_size(), u8(0))
  @read_into(block, edit contents)
  contents
}

// The same as `read`, into a buffer that's the size of a block.
pub fn Store.read_into(self, block: Int, edit contents: [u8]) fails Refusal | PowerLost uses Drive {
  claim @is_refused_rightly(block, contents.size, fails Refusal)
  claim (fails PowerLost) == (Drive.read failed _)
  claim if succeeds and (@is_ready() or @can_still_read()) and @disk.now.gave_every_read() {
    contents == @image().tile(block)
  }

  claim never uses Drive.write

  if @refusal(block, contents.size) is some(reason) { fail reason }
  @refuse_if_out_of_date()

  if @interruption is some(:in_rewrite(band)) and band == @layout.band_of(block) {
    contents.copy_from(@band_buffer.chunk(@layout.place_in_band(block), contents.size))
    return
  }

  found = @newest_copy(block)
  sector = match found {
    some(entry) => @layout.slot_start(entry.slot)
    none => @layout.home_of(block)
  }

  Drive.read(sector, edit contents)
  proof image.a_tile_is_in_its_copy(@image(), block, found, sector, contents)
}

// Replaces a block. Once this returns, the update survives any power cut. If the power is lost
// first, the block is wholly old or wholly new, and from then on this Store can only read.
pub fn Store.write(edit self, block: Int, contents: [u8]) fails Refusal | PowerLost uses Drive {
  claim if (old self).is_interrupted() {
    fails Refusal
  } else {
    (old self).is_refused_rightly(block, contents.size, fails Refusal)
  }

  claim if fails Refusal { Drive.write never called and identical(self, old self) }
  claim before Drive.write(_, _) { header.has_changed(_, _, old @header) returned false }
  claim (fails PowerLost) == (Drive.read failed _ or Drive.write failed _)
  claim if fails PowerLost { @is_interrupted() }
  claim if succeeds { not @is_interrupted() }
  claim never uses Drive.write except [Disk.write]

  // The block is new, unless the write fails and it's wholly old. No other block changes.
  claim if (old self).is_ready() and @disk.is_faithful and not (fails Refusal) {
    was = (old self).image()
    @image().is_sound()
      and was.has_same_owner(@image())
      and was.has_same_tiles_but(@image(), block)
      and (@image().tile(block) == contents or (fails and @image().tile(block) == was.tile(block)))
      and (fails or @is_ready())
  }

  // After a cut the Store can still read, and only one in the last sector can change a block.
  claim if (old self).is_ready() and @disk.is_faithful and fails PowerLost { @can_still_read() }
  claim if (old self).is_ready() and @disk.is_faithful and fails PowerLost {
    (old self).image().has_same_tiles(@image())
      or Disk.write_marker(written: :update(block, @last_sequence)) failed _
  }

  // An update costs one rewrite at most, and none while a slot is free.
  claim bands.rewrite.calls.size <= Int((old @log).free_slots() == 0)

  // The band that's rewritten has at least an average share of the pending updates.
  claim before bands.rewrite(_, _, band, _, _) {
    backlogs = (old @log).backlogs
    backlogs[band].entries.size * backlogs.size >= backlogs.sum(backlog => backlog.entries.size)
  }

  if @is_interrupted() { fail :needs_recovery }
  if @refusal(block, contents.size) is some(reason) { fail reason }

  proof image.the_map_finds_every_tile(@image(), @log)
  {
    @refuse_if_out_of_date()
    proof log_map.a_full_log_has_updates(@log)
    if @log.free_slots() == 0 {
      band = policy.band_to_clean(@log, @last_sequence, @rewrites)
      prove if (old self).is_ready() { @is_in_step() and @log.has_backlog(band) }
      @clean(band)
    }

    prove if (old self).is_ready() and @disk.is_faithful {
      @is_in_step()
        and (old self).image().has_same_owner(@image())
        and (old self).image().has_same_tiles(@image())
    }

    @log_update(block, contents)
  } catch PowerLost(e) {
    @note_interruption()
    fail e
  }
}

// Replaces all of these blocks, or none. If one is listed more than once, its last contents win.
// Once this returns, the revision survives any power cut. If the power is lost first, the blocks
// are all old or all new, and from then on this Store can only read.
pub fn Store.revise(edit self, revision: [Update]) fails Refusal | PowerLost uses Drive {
  spec is_acceptable = not (old self).is_interrupted()
    and (old self).suits(revision)
    and blocks_in(revision) <= (old self).revision_limit()
  claim if is_acceptable { (old self).is_refused_by_header(fails Refusal) } else { fails Refusal }
  claim if fails Refusal { Drive.write never called and identical(self, old self) }
  claim before Drive.write(_, _) { header.has_changed(_, _, old @header) returned false }
  claim (fails PowerLost) == (Drive.read failed _ or Drive.write failed _)
  claim if fails PowerLost { @is_interrupted() }
  claim if succeeds { not @is_interrupted() }
  claim if revision.is_empty() { Drive.write never called }
  claim never uses Drive.write except [Disk.write]

  // Its blocks are all new and no other changes, unless it fails and no block changes at all.
  claim if (old self).is_ready() and @disk.is_faithful and not (fails Refusal) {
    was = (old self).image()
    @image().is_sound()
      and was.has_same_owner(@image())
      and (is_revised(was, @image(), revision) or (fails and was.has_same_tiles(@image())))
      and (fails or @is_ready())
  }

  // After a cut the Store can still read, and only one in the last sector can change a block.
  claim if (old self).is_ready() and @disk.is_faithful and fails PowerLost {
    @can_still_read() and ((old self).image().has_same_tiles(@image()) or land_revision failed _)
  }

  // A band is only rewritten while the log lacks room.
  claim before Store.clean(store, _) { store.log.free_slots() < blocks_in(revision) }
  claim never uses bands.rewrite except [Store.clean]

  if @is_interrupted() { fail :needs_recovery }
  latest = @latest_in(revision)
  if latest.size > @revision_limit() { fail :too_many_blocks(@revision_limit()) }

  proof image.the_map_finds_every_tile(@image(), @log)
  {
    @refuse_if_out_of_date()
    if latest.is_empty() { return }
    @make_room(latest.size)
    @log_revision(revision, latest)
  } catch PowerLost(e) {
    @note_interruption()
    fail e
  }
}

fn Store.without_slots(layout: Layout) -> Store { Store { layout, log: LogMap(layout.bands) } }

fn Store.refusal(self, block: Int, size: Size) -> Refusal? {
  if not 0 <= block < @blocks() { return :no_such_block(block) }
  if size != @block_size() { return :wrong_size(size) }
  none
}

fn Store.refuse_if_out_of_date(self) {
  if header.has_changed(@disk, @layout, @header) { fail Refusal.out_of_date }
}

fn Store.is_interrupted(self) -> Bool { @interruption is not none }

// Any loss of power interrupts a write or a revision, even one that has only read so far. The steps
// that can move a tile from where the map says have noted their own interruptions already.
fn Store.note_interruption(edit self) {
  if not @is_interrupted() { @interruption = :elsewhere }
}
