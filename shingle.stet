// Ordinary block reads and writes on a shingled disk, which survive power cuts.
//
// An update goes into a free slot of a log in the unshingled region. When no slot is free, one band
// is rewritten with all of its pending updates, which frees theirs. A revision is many updates that
// count all at once.

pub module

import ./drive { Drive, PowerLost, sector_size }
import ./src/bands
import ./src/disk { Disk }
import ./src/header
import ./src/image { Image }
import ./src/layout { Layout, label_sector }
import ./src/log_map { Entry, LogMap }
import ./src/marker { Dimensions, Marker, Sequence, dimensions_of }
import ./src/policy
import ./src/revisions

pub type Misfit = layout.Misfit
pub type Corrupt = marker.Corrupt

// A disk whose first sector is damaged fails with this too, so don't format on this alone.
pub data NotFormatted {}

NotFormatted is Shown {
  fn text(self) -> Text { "the disk isn't formatted" }
}

pub data WrongGeometry {}

WrongGeometry is Shown {
  fn text(self) -> Text {
    "the disk's geometry isn't the one that it was formatted with"
  }
}

// One entry of a revision.
pub data Update { block: Int, contents: List<u8> }

// A call that's refused changes nothing.
pub type Refusal =
  | no_such_block(Int)
  | wrong_size(Size)
  | needs_recovery
  | out_of_date
  | too_many_blocks(limit: Size)

Refusal is Shown {
  fn text(self) -> Text {
    match self {
      :no_such_block(block) => "there is no block {block}"
      :wrong_size(size) => "{size} bytes isn't the size of a block"
      :needs_recovery => "a write was interrupted, so the store has to be opened again"
      :out_of_date => "this store is out of date, since another has opened or formatted its disk"
      :too_many_blocks(limit) => "the most blocks that a revision can hold is {limit}"
    }
  }
}

// What an interrupted call may have done to the disk that the map doesn't show.
type Doubt =
  | nothing
  | rewrite(band: Size)  // The band may be ruined, but the band buffer has all of its tiles.
  | landing(updates: Map<Size, Entry>)  // The call was cut in its last sector, so these may count.

// A Store remembers what's on its disk, so it mustn't be used with another disk. It refuses reads,
// writes and revisions once another Store has opened or formatted its own.
pub unique type Store {
  layout: Layout,
  log: LogMap,
  disk: Disk = Disk(),
  header: List<u8> = [],  // The disk's header, as this Store left it.
  last_sequence: Sequence = 0,
  band_buffer: List<u8> = [],  // It's empty until the first rewrite.

  // After a write fails, only the disk knows how far it got.
  was_interrupted: Bool = false,
  doubt: Doubt = :nothing,

  // How many bands this Store has rewritten to make room in the log.
  pub readonly rewrites: Int = 0,
}
  claim every pub method {
    if (old self).accounts_for_slots() { @accounts_for_slots() }
  }
  // Each call leaves what the next call needs, or else what recovery does.
  claim every pub method {
    if (old self).is_ready() and @disk.is_faithful {
      @layout == old @layout and @image().is_sound() and (@can_still_read() or @is_ready())
    }
  }
  // An interrupted Store stays just as it is, and never writes again.
  claim every pub method {
    if old @was_interrupted { identical(self, old self) and Drive.write never called }
  }

// Each slot is either free or one block's, so an update can't land on a copy that's still needed.
spec fn Store.accounts_for_slots(self) -> Bool {
  @was_interrupted or every slot: Int { @log.listings(slot) == Int(0 <= slot < @layout.slots) }
}

spec fn Store.image(self) -> Image { Image.of(@disk, @layout) }
spec fn Store.next_image(self) -> Image { Image.next(@disk, @layout) }

// The disk has kept its rules, and what the Store remembers of it is right.
spec fn Store.is_ready(self) -> Bool {
  @disk.is_faithful and not @was_interrupted and @is_in_step()
}

spec fn Store.is_in_step(self) -> Bool {
  @image().is_sound()
    and @is_owner()
    and @doubt is :nothing
    and @image().is_at_rest()
    and @image().has_no_tear()
    and @image().is_mapped_by(@log)
    and @image().has_no_update_after(@last_sequence)
    and every slot: Int { @log.listings(slot) == Int(0 <= slot < @layout.slots) }
}

// The Store was interrupted, and between its map and its doubt it knows where each tile is.
spec fn Store.can_still_read(self) -> Bool {
  @disk.is_faithful and @was_interrupted and @image().fits() and @is_owner() and @finds_every_tile()
}

spec fn Store.finds_every_tile(self) -> Bool {
  match @doubt {
    :nothing => @image().maps_all(@log)
    :rewrite(band) => @image().maps_all_but_band(@log, band, @band_buffer)
    :landing(updates) => @image().maps_all_but_landed(@log, updates)
  }
}

// The disk's header is as this Store left it.
spec fn Store.is_owner(self) -> Bool { @header == @image().header() }

// A call is refused if its block or size is wrong. Otherwise it's refused exactly if the disk's
// header is read and isn't this Store's.
spec fn Store.is_refused_rightly(self, block: Int, size: Size, is_refused: Bool) -> Bool {
  if not 0 <= block < @blocks() or size != @block_size() {
    is_refused
  } else {
    @is_refused_by_header(is_refused)
  }
}

spec fn Store.is_refused_by_header(self, is_refused: Bool) -> Bool {
  if not (header.has_changed returned _) {
    not is_refused and Drive.read failed _
  } else {
    if @image().fits() and header.was_read_faithfully(@disk) { is_refused == not @is_owner() }
  }
}

// Erases the disk, and returns a store whose blocks are all zeros.
pub fn Store.format(block_size: Int = 4096) -> Store fails Misfit | PowerLost uses Drive {
  claim if succeeds { not result.was_interrupted and result.accounts_for_slots() }

  // The Store has this disk's layout, and is just as erasing it left it.
  claim if succeeds {
    last Store.erase(erased) returned _
      and identical(result, erased)
      and any Drive.geometry() returned shape { result.layout == Layout(shape, block_size) }
  }

  // The label is given this disk's geometry.
  claim before Store.erase(_, recorded) {
    any Drive.geometry() returned shape { recorded == dimensions_of(shape) }
  }

  claim never uses Drive.write except [Store.erase]
  claim if fails Misfit { Drive.write never called }
  claim (fails Misfit) == (Layout.new failed _)
  claim (fails PowerLost) == (Drive.read failed _ or Drive.write failed _)

  geometry = Drive.geometry()
  var store = Store.without_slots(Layout(geometry, block_size))
  store.erase(dimensions_of(geometry))
  store
}

// The label goes first and comes back last, so a disk that's half erased can't be opened.
fn Store.erase(edit self, shape: Dimensions) {
  proved require not @layout.is_old(), @doubt is :nothing
  proved require @log.is_empty(@layout.bands), every slot: Int { @log.listings(slot) == 0 }
  claim if succeeds {
    every slot: Int { @log.listings(slot) == Int(0 <= slot < @layout.slots) }
  }

  spec was = (old self).image()
  claim if succeeds and @disk.is_faithful and was.fits() {
    @is_in_step()
      and @image().has_only_zeros()
      and @image().marker_in(:label) == :label(@block_size(), shape)
      and @image().generation() > was.generation()
  }

  // Wherever it's cut, earlier Stores are out of date before anything but the label has changed.
  claim if @disk.is_faithful and was.fits() {
    @image().generation() >= was.generation()
      and (was.differs_only_in(@image(), :label)
        or @image().marker_in(:label) is none
        or @image().generation() > was.generation())
  }

  claim never uses Drive.write except [Disk.write]

  proof image.marking(@disk, @layout, :label, none)
  @disk.write_marker(label_sector, none)
  header.take_over(edit @disk, @layout)
  bands.format(edit @disk, @layout)
  for slot in reverse 0..@layout.slots {
    invariant every done: Int { @log.listings(done) == Int(slot <= done < @layout.slots) }
    invariant if @disk.is_faithful and was.fits() {
      @image().has_blank_bands()
        and @image().generation() > was.generation()
        and every done in slot..@layout.slots { @image().is_blank_slot(done) }
    }

    proof image.marking(@disk, @layout, :slot_marker(slot), none)
    @disk.write_marker(@layout.slot_marker_sector(slot), none)
    @log.release(slot)
  }

  proof image.marking(@disk, @layout, :label, :label(@block_size(), shape))
  @disk.write_marker(label_sector, :label(@block_size(), shape))
  @header = header.read(edit @disk, @layout)
  proof if @image().is_blank() { image.a_blank_disk_is_sound(@image(), @log) }
}

// Takes a formatted disk over from its earlier Stores, and recovers from the power cut, if there
// was one. If the power is lost again meanwhile, just call this again.
pub fn Store.open() -> Store fails NotFormatted | WrongGeometry | Corrupt | PowerLost uses Drive {
  claim if succeeds { not result.was_interrupted and result.accounts_for_slots() }

  // The Store has the layout for this disk and its label, and is just as recovery left it.
  claim if succeeds {
    last Store.recover(recovered) returned _
      and identical(result, recovered)
      and any Drive.geometry() returned shape {
        is_old = result.layout.is_old()
        formatted = if is_old { none } else { some(dimensions_of(shape)) }
        result.layout == Layout(shape, result.block_size(), is_old)
          and Disk.read_marker(_, label_sector) returned some(
            :label(result.block_size(), formatted)
          )
      }
  }

  claim never uses Drive.write except [Store.recover]

  // A disk that has another shape than its label's is refused, and nothing is written to it.
  claim (fails WrongGeometry) == has_changed_shape()
  claim before Store.recover(_) {
    read_label() returned _ and Drive.geometry called and not has_changed_shape()
  }

  // It fails only if the disk does, or the label is missing or doesn't suit it, or recovery does.
  claim (fails PowerLost) == (Drive.read failed _ or Drive.write failed _)
  claim if fails NotFormatted(_) {
    any Disk.read_marker(_, sector) returned label {
      sector == label_sector and label is not some(:label(_, _))
    }
  }

  claim if fails Corrupt(_) { Layout.new failed _ or Store.recover failed _ }

  some(:label(block_size, formatted)) = read_label() else fail NotFormatted {}
  geometry = Drive.geometry()
  if formatted is not none and formatted != dimensions_of(geometry) { fail WrongGeometry {} }
  found = Layout(geometry, block_size, is_old: formatted is none) catch _ {
    fail Corrupt { sector: label_sector }
  }

  var store = Store.without_slots(found)
  store.recover()
  store
}

fn read_label() -> Marker? {
  claim if succeeds { Disk.read_marker(_, label_sector) returned result }

  var disk = Disk()
  disk.read_marker(label_sector)
}

// The label was read, and it has a geometry that isn't the disk's.
spec fn has_changed_shape() -> Bool {
  any read_label() returned label {
    label is some(:label(_, some(formatted)))
      and any Drive.geometry() returned shape { formatted != dimensions_of(shape) }
  }
}

fn Store.recover(edit self) {
  proved require @doubt is :nothing
  proved require @log.is_empty(@layout.bands), every slot: Int { @log.listings(slot) == 0 }

  // Whatever power cuts have left can be opened, and no tile changes, even if this is cut too.
  spec was = (old self).image()
  claim if was.is_sound() and @disk.is_faithful {
    @image().is_sound()
      and was.has_same_tiles(@image())
      and (fails PowerLost or (succeeds and @is_in_step()))
  }

  // Earlier Stores are out of date once this returns. Until then, their maps stay right.
  claim if was.is_sound() and @disk.is_faithful {
    @image().generation() >= was.generation()
      and (fails or @layout.is_old() or @image().generation() > was.generation())
      and was.is_like(@image())
      and if was.is_at_rest() { @image().is_at_rest() }
  }

  claim (fails PowerLost) == (Drive.read failed _ or Drive.write failed _)
  claim never uses Drive.write except [Disk.write]

  // This comes first, so that no earlier Store can go on with a disk that recovery has changed.
  header.take_over(edit @disk, @layout)
  @header = header.read(edit @disk, @layout)
  revisions.recover(edit @disk, @layout)
  bands.recover(edit @disk, @layout)
  @scan_log()
}

fn Store.without_slots(layout: Layout) -> Store { Store { layout, log: LogMap(layout.bands) } }

// Rebuilds the map and the last sequence number from the markers. It wipes each torn marker of a
// slot or the spare, since a second tear there could turn what's left into one that counts.
fn Store.scan_log(edit self) {
  proved require @doubt is :nothing
  proved require @log.is_empty(@layout.bands), every slot: Int { @log.listings(slot) == 0 }

  spec was = (old self).image()
  spec applies = was.is_sound() and was.is_at_rest() and (old self).is_owner()
  claim if applies and @disk.is_faithful { fails PowerLost or (succeeds and @is_in_step()) }
  claim if applies and @disk.is_faithful { was.reads_like(@image()) }
  claim (fails PowerLost) == (Drive.read failed _ or Drive.write failed _)
  claim if @disk.is_faithful { (old @disk).is_faithful }
  claim if succeeds {
    every slot: Int { @log.listings(slot) == Int(0 <= slot < @layout.slots) }
  }

  merged_through = bands.each_merged_through(edit @disk, @layout)
  for through in merged_through { @last_sequence = max(@last_sequence, through) }

  proof image.settling_is_safe(was, :spare_marker)
  _ = @disk.settle_marker(@layout.spare_marker_sector())

  proof image.a_scan_starts_empty(was, @log, @last_sequence)
  for slot in reverse 0..@layout.slots {
    invariant every done: Int { @log.listings(done) == Int(slot <= done < @layout.slots) }
    invariant not (Drive.read failed _ or Drive.write failed _)
    invariant every through in merged_through { through <= @last_sequence }
    invariant if @disk.is_faithful { (old @disk).is_faithful }
    invariant if applies and @disk.is_faithful {
      was.is_scanned_from(slot, @log, @last_sequence)
        and every band, through in merged_through { through == was.merged_through(band) }
        and was.reads_like(@image())
        and @image().has_no_tear_from(slot)
    }

    spec old_log = @log
    spec old_last = @last_sequence
    proof image.settling_is_safe(@image(), :slot_marker(slot))
    spec unsettled = @image()
    proof image.a_slot_names_a_block(was, slot)
    sector = @layout.slot_marker_sector(slot)
    found = @disk.settle_marker(sector)
    proof image.settling_a_slot(unsettled, @image(), slot)
    prove if applies and @disk.is_faithful { unsettled.settles(@image(), :slot_marker(slot)) }
    prove if applies and @disk.is_faithful { found == was.marker_in(:slot_marker(slot)) }
    prove if applies and @disk.is_faithful { not @image().is_torn(:slot_marker(slot)) }
    prove if applies and @disk.is_faithful { unsettled.has_no_tear_from(slot + 1) }
    match found {
      none => @log.release(slot)
      some(:update(block, sequence)) if block < @blocks() => {
        @last_sequence = max(@last_sequence, sequence)
        band = @layout.band_of(block)
        if sequence > merged_through[band] {
          @log.record(band, block, Entry { slot, sequence })
        } else {
          @log.release(slot)
        }
      }
      some(_) => fail Corrupt { sector }
    }

    prove if applies and @disk.is_faithful { was.scans(slot, old_log, @log, @last_sequence) }
    proof image.scanning_a_slot(was, slot, old_log, old_last, @log, @last_sequence)
  }

  proof image.a_whole_scan_gives_the_map(was, @log, @last_sequence)
  proof image.the_map_stays_right(was, @image(), @log, @last_sequence)
}

// Blocks are numbered from 0.
pub fn Store.blocks(self) -> Size { @layout.blocks() }

pub fn Store.block_size(self) -> Size { @layout.block_size() }

// The most blocks that one revision may hold, however full the log is.
pub fn Store.revision_limit(self) -> Size {
  claim 1 <= result <= @layout.slots

  min(@layout.slots, @blocks())
}

// Returns what was last written to a block. An interrupted Store gives what the next opening will
// find, which is what the block held before that call, unless the call landed in its last sector.
pub fn Store.read(self, block: Int) -> List<u8> fails Refusal | PowerLost uses Drive {
  claim @is_refused_rightly(block, @block_size(), fails Refusal)
  claim (fails PowerLost) == (Drive.read failed _)
  claim if succeeds and (@is_ready() or @can_still_read()) and @disk.was_read_faithfully() {
    result == @image().tile(block)
  }

  claim never uses Drive.write

  var contents = List.filled(@block_size(), u8(0))
  @read_into(block, edit contents)
  contents
}

// The same as `read`, into a buffer that's the size of a block.
pub fn Store.read_into(self, block: Int, edit contents: [u8]) fails Refusal | PowerLost uses Drive {
  claim @is_refused_rightly(block, contents.size, fails Refusal)
  claim (fails PowerLost) == (Drive.read failed _)
  claim if succeeds and (@is_ready() or @can_still_read()) and @disk.was_read_faithfully() {
    contents == @image().tile(block)
  }

  claim never uses Drive.write

  if @refusal(block, contents.size) is some(reason) { fail reason }
  if header.has_changed(@disk, @layout, @header) { fail :out_of_date }

  proof image.the_map_finds_every_tile(@image(), @log)
  if @doubt is :rewrite(band) and band == @layout.band_of(block) {
    contents.copy_from(@band_buffer.chunk(@layout.place_in_band(block), contents.size))
    return
  }

  found = @newest_copy(block)
  sector = match found {
    some(entry) => @layout.slot_start(entry.slot)
    none => @layout.home_of(block)
  }

  Drive.read(sector, edit contents)
  proof image.a_tile_is_in_its_copy(@image(), block, found, sector, contents)
}

// Where the log has a block, if it does. Only the disk knows whether an update in doubt counts.
fn Store.newest_copy(self, block: Size) -> Entry? {
  claim if succeeds and @image().fits() and @finds_every_tile() and @disk.was_read_faithfully() {
    @doubt == :rewrite(@layout.band_of(block)) or @image().has_copy(block, result)
  }

  if @doubt is :landing(updates)
      and updates.get(block) is some(entry)
      and revisions.has_landed(@disk, @layout, block, entry) {
    return entry
  }

  @log.find(@layout.band_of(block), block)
}

// Replaces a block. Once this returns, the update survives any power cut. If the power is lost
// first, the block is wholly old or wholly new, and from then on this Store can only read.
pub fn Store.write(edit self, block: Int, contents: [u8]) fails Refusal | PowerLost uses Drive {
  claim if old @was_interrupted {
    fails Refusal
  } else {
    (old self).is_refused_rightly(block, contents.size, fails Refusal)
  }

  claim if fails Refusal { Drive.write never called and identical(self, old self) }
  claim before Drive.write(_, _) { header.has_changed(_, _, old @header) returned false }
  claim (fails PowerLost) == (Drive.read failed _ or Drive.write failed _)
  claim if fails PowerLost { @was_interrupted }
  claim if succeeds { not @was_interrupted }
  claim never uses Drive.write except [Disk.write]

  // The block is new, unless the write fails and it's wholly old. No other block changes.
  claim if (old self).is_ready() and @disk.is_faithful and not (fails Refusal) {
    was = (old self).image()
    @image().is_sound()
      and was.has_same_owner(@image())
      and was.has_same_tiles_but(@image(), block)
      and (@image().tile(block) == contents or (fails and @image().tile(block) == was.tile(block)))
      and (fails or @is_ready())
  }

  // After a cut the Store can still read, and only one in the last sector can change a block.
  claim if (old self).is_ready() and @disk.is_faithful and fails PowerLost { @can_still_read() }
  claim if (old self).is_ready() and @disk.is_faithful and fails PowerLost {
    (old self).image().has_same_tiles(@image())
      or Disk.write_marker(written: :update(block, @last_sequence)) failed _
  }

  // An update costs one rewrite at most, and none while a slot is free.
  claim bands.rewrite.calls.size <= Int((old @log).free_slots() == 0)

  // The band that's rewritten has at least an average share of the pending updates.
  claim before bands.rewrite(_, _, band, _, _) {
    backlogs = (old @log).backlogs
    backlogs[band].entries.size * backlogs.size >= backlogs.sum(backlog => backlog.entries.size)
  }

  if @was_interrupted { fail :needs_recovery }
  if @refusal(block, contents.size) is some(reason) { fail reason }

  proof image.the_map_finds_every_tile(@image(), @log)
  @was_interrupted = true
  if header.has_changed(@disk, @layout, @header) {
    @was_interrupted = false
    fail :out_of_date
  }

  proof log_map.a_full_log_has_updates(@log)
  if @log.free_slots() == 0 {
    band = policy.band_to_clean(@log, @last_sequence, @rewrites)
    prove if (old self).is_ready() { @is_in_step() and @log.has_backlog(band) }
    @clean(band)
  }

  prove if (old self).is_ready() and @disk.is_faithful {
    @is_in_step()
      and (old self).image().has_same_owner(@image())
      and (old self).image().has_same_tiles(@image())
  }

  @log_update(block, contents)
  @was_interrupted = false
}

// Replaces all of these blocks, or none. If one is listed more than once, its last contents win.
// Once this returns, the revision survives any power cut. If the power is lost first, the blocks
// are all old or all new, and from then on this Store can only read.
pub fn Store.revise(edit self, revision: [Update]) fails Refusal | PowerLost uses Drive {
  spec is_acceptable = not old @was_interrupted
    and (old self).suits(revision)
    and blocks_in(revision) <= (old self).revision_limit()
  claim if is_acceptable { (old self).is_refused_by_header(fails Refusal) } else { fails Refusal }
  claim if fails Refusal { Drive.write never called and identical(self, old self) }
  claim before Drive.write(_, _) { header.has_changed(_, _, old @header) returned false }
  claim (fails PowerLost) == (Drive.read failed _ or Drive.write failed _)
  claim if fails PowerLost { @was_interrupted }
  claim if succeeds { not @was_interrupted }
  claim if revision.is_empty() { Drive.write never called }
  claim never uses Drive.write except [Disk.write]

  // Its blocks are all new and no other changes, unless it fails and no block changes at all.
  claim if (old self).is_ready() and @disk.is_faithful and not (fails Refusal) {
    was = (old self).image()
    @image().is_sound()
      and was.has_same_owner(@image())
      and (is_revised(was, @image(), revision) or (fails and was.has_same_tiles(@image())))
      and (fails or @is_ready())
  }

  // After a cut the Store can still read, and only one in the last sector can change a block.
  claim if (old self).is_ready() and @disk.is_faithful and fails PowerLost {
    @can_still_read() and ((old self).image().has_same_tiles(@image()) or revisions.land failed _)
  }

  // A band is only rewritten while the log lacks room.
  claim before Store.clean(store, _) { store.log.free_slots() < blocks_in(revision) }
  claim never uses bands.rewrite except [Store.clean]

  if @was_interrupted { fail :needs_recovery }
  latest = @latest_in(revision)
  if latest.size > @revision_limit() { fail :too_many_blocks(@revision_limit()) }

  proof image.the_map_finds_every_tile(@image(), @log)
  @was_interrupted = true
  if header.has_changed(@disk, @layout, @header) {
    @was_interrupted = false
    fail :out_of_date
  }

  if not latest.is_empty() {
    @make_room(latest.size)
    @log_revision(revision, latest)
  }

  @was_interrupted = false
}

// Where a revision last lists this block.
spec fn last_place(revision: [Update], block: Int) -> Int? {
  claim match result {
    some(at) => 0 <= at < revision.size
      and revision[at].block == block
      and every later in at + 1..revision.size { revision[later].block != block }
    none => every update in revision { update.block != block }
  }

  last = revision.last() else return none
  if last.block == block { return revision.size - 1 }
  last_place(revision[..revision.size - 1], block)
}

// A repeated block counts once.
spec fn blocks_in(revision: [Update]) -> Int {
  last = revision.last() else return 0
  earlier = revision[..revision.size - 1]
  blocks_in(earlier) + Int(last_place(earlier, last.block) is none)
}

// Each block that the revision lists has its last contents there, and the rest are as they were.
spec fn is_revised(was: Image, now: Image, revision: [Update]) -> Bool {
  every block: Size {
    match last_place(revision, block) {
      some(at) => now.tile(block) == revision[at].contents
      none => now.tile(block) == was.tile(block)
    }
  }
}

spec fn Store.suits(self, revision: [Update]) -> Bool {
  every update in revision {
    0 <= update.block < @layout.bands * @layout.blocks_per_band
      and update.contents.size == @layout.block_sectors * sector_size
  }
}

spec fn is_latest_in(latest: Map<Size, Size>, revision: [Update]) -> Bool {
  every block: Size { latest.get(block) == last_place(revision, block) }
}

// Checks each entry, and returns the position of each block's last one.
fn Store.latest_in(self, revision: [Update]) -> Map<Size, Size> fails Refusal {
  claim succeeds == @suits(revision)
  claim if succeeds {
    is_latest_in(result, revision) and result.size == blocks_in(revision)
  }

  var latest = Map<Size, Size>()
  for at, update in revision {
    invariant is_latest_in(latest, revision[..at]) and latest.size == blocks_in(revision[..at])

    if @refusal(update.block, update.contents.size) is some(reason) { fail reason }
    latest[update.block] = at
  }

  latest
}

// Rewrites bands until this many slots are free.
fn Store.make_room(edit self, slots: Size) {
  spec was = (old self).image()
  spec applies = (old self).is_in_step() and slots <= (old @layout).slots
  claim if @disk.is_faithful { (old @disk).is_faithful }
  claim if applies and @disk.is_faithful {
    @image().is_sound()
      and was.has_same_owner(@image())
      and was.has_same_tiles(@image())
      and if fails { @finds_every_tile() } else { @is_in_step() }
  }

  claim every slot: Int { @log.listings(slot) == (old @log).listings(slot) }
  claim if succeeds { @log.free_slots() >= slots }
  claim fails == (Drive.read failed _ or Drive.write failed _)

  while @log.free_slots() < slots {
    invariant not (Drive.read failed _ or Drive.write failed _)
    invariant every slot: Int { @log.listings(slot) == (old @log).listings(slot) }
    invariant if @disk.is_faithful { (old @disk).is_faithful }
    invariant if applies and @disk.is_faithful {
      @is_in_step() and was.has_same_owner(@image()) and was.has_same_tiles(@image())
    }

    proof log_map.a_short_free_list_means_updates(@log, @layout.slots)
    band = policy.band_to_clean(@log, @last_sequence, @rewrites)
    prove if applies and @disk.is_faithful { @log.has_backlog(band) }
    @clean(band)
  }
}

// The map is only told once the revision has landed, so the blocks' previous copies keep their
// slots until then.
fn Store.log_revision(edit self, revision: [Update], latest: Map<Size, Size>) {
  spec was = (old self).image()
  spec applies =
    (old self).is_in_step() and (old self).suits(revision) and is_latest_in(latest, revision)
  claim if @disk.is_faithful { (old @disk).is_faithful }
  claim if applies and @disk.is_faithful {
    @image().is_sound()
      and was.has_same_owner(@image())
      and (is_revised(was, @image(), revision) or (fails and was.has_same_tiles(@image())))
      and (fails or @is_in_step())
  }

  claim if fails and applies and @disk.is_faithful { @finds_every_tile() }
  claim if fails and applies and @disk.is_faithful {
    was.has_same_tiles(@image()) or revisions.land failed _
  }

  claim if succeeds {
    every slot: Int { @log.listings(slot) == (old @log).listings(slot) }
  }

  claim fails == (Drive.read failed _ or Drive.write failed _)

  proof image.the_map_finds_every_tile(was, @log)
  revisions.begin(edit @disk, @layout, @last_sequence)

  // The copies that count are the same at each step until the revision lands.
  proof image.the_map_stays_right(was, @image(), @log, @last_sequence)
  prove if applies and @disk.is_faithful { was.is_like(@image()) and @image().is_mapped_by(@log) }
  spec begun = @image()
  staged = @stage_revision(revision, latest)

  // So they're still those from before it began.
  prove if applies and @disk.is_faithful { begun.is_like(@image()) }
  spec unlanded = @image()
  proof image.the_map_stays_right(was, unlanded, @log, old @last_sequence)
  prove if applies and @disk.is_faithful { was.is_like(unlanded) and unlanded.may_land(staged) }
  revisions.land(edit @disk, @layout, proof_only(staged)) catch e {
    proof image.a_cut_landing_hides_no_tile(unlanded, @image(), @log, staged)
    @doubt = :landing(staged)
    fail e
  }

  spec unrecorded = @log
  @record_revision(staged)
  proof image.the_map_follows_a_revision(unlanded, @image(), unrecorded, @log, staged)
}

// Writes each block's last contents to a free slot, and returns where they are.
fn Store.stage_revision(
  edit self,
  revision: [Update],
  latest: Map<Size, Size>,
) -> Map<Size, Entry> {
  spec was = (old self).image()
  spec applies = was.is_sound()
    and was.is_mapped_by(old @log)
    and was.revising_after() == old @last_sequence
    and was.has_nothing_staged()
    and was.has_no_tear()
    and (old self).suits(revision)
    and is_latest_in(latest, revision)
    and every slot: Int {
      (old @log).listings(slot) == Int(0 <= slot < was.layout.slots)
    }

  claim if @disk.is_faithful { (old @disk).is_faithful }
  claim if applies and @disk.is_faithful {
    was.is_like(@image())
      and was.has_same_owner(@image())
      and @image().revising_after() == was.revising_after()
  }

  claim if succeeds and applies and @disk.is_faithful {
    @image().has_no_tear() and @image().has_staged_just(result) and every block: Size {
      @holds_staged(revision, latest.get(block), result.get(block))
    }
  }

  claim identical(@log.backlogs, (old @log).backlogs) and @last_sequence >= old @last_sequence
  claim if succeeds {
    every slot: Int {
      @log.listings(slot) + uses_of(result, slot) == (old @log).listings(slot)
    }
  }

  claim fails == (Drive.write failed _)

  var staged = Map<Size, Entry>()
  for block, at in latest {
    invariant not (Drive.write failed _)
    invariant identical(@log.backlogs, (old @log).backlogs) and @last_sequence >= old @last_sequence
    invariant every other: Size {
      staged.has(other) == (latest.has(other) and not _rest.has(other))
    }

    invariant every slot: Int {
      @log.listings(slot) + uses_of(staged, slot) == (old @log).listings(slot)
    }

    invariant if @disk.is_faithful { (old @disk).is_faithful }
    invariant if applies and @disk.is_faithful {
      was.is_like(@image())
        and was.has_same_owner(@image())
        and @image().revising_after() == was.revising_after()
        and @image().has_no_tear()
        and @image().has_staged_just(staged)
        and every done: Size {
          _rest.has(done) or @holds_staged(revision, latest.get(done), staged.get(done))
        }
    }

    spec before = @image()
    spec old_staged = staged
    spec old_log = @log
    slot = @log.take_slot() else panic("room was made for every block")
    @last_sequence += 1
    entry = Entry { slot, sequence: @last_sequence }
    proof if applies and @disk.is_faithful {
      prove old_log.listings(slot) == @log.listings(slot) + 1
      prove @log.listings(slot) == 0 and uses_of(staged, slot) == 0 and slot < @layout.slots
      prove every other: Size { staged.get(other)?.slot != slot }
      prove before.is_mapped_by(@log)
      image.a_home_is_in_its_band(@layout, block)
      image.an_unlisted_slot_is_free(before, @log, slot)
      prove last_place(revision, block) == at
      prove before.may_stage(block, entry, revision[at].contents)
    }

    revisions.stage(edit @disk, @layout, block, entry, revision[at].contents)
    staged[block] = entry
    proof image.staging_an_update(
      before,
      @image(),
      old_staged,
      staged,
      block,
      entry,
      revision[at].contents,
    )
  }

  staged
}

// A block has a slot exactly if it has a place in the revision, and then they hold the same.
spec fn Store.holds_staged(self, revision: [Update], place: Size?, staged: Entry?) -> Bool {
  at = place else return staged is none
  staged is some(entry)
    and entry.sequence <= @last_sequence
    and at < revision.size
    and @image().bytes_in(:slot(entry.slot)) == revision[at].contents
}

spec fn uses_of(staged: Map<Size, Entry>, slot: Int) -> Int {
  staged.values().count(entry => entry.slot == slot)
}

fn Store.record_revision(edit self, staged: Map<Size, Entry>) {
  claim @log.backlogs.size == (old @log).backlogs.size
  claim every slot: Int {
    @log.listings(slot) == (old @log).listings(slot) + uses_of(staged, slot)
  }

  claim every band: Int {
    every block: Size {
      @log.entry(band, block)
        == if @layout.band_of(block) == band {
          (old @log).newer(band, block, staged.get(block))
        } else {
          (old @log).entry(band, block)
        }
    }
  }

  for block, entry in staged {
    invariant @log.backlogs.size == (old @log).backlogs.size
    invariant every slot: Int {
      @log.listings(slot) + _rest.entry_list().count(each => each.value.slot == slot)
        == (old @log).listings(slot) + uses_of(staged, slot)
    }

    invariant every band: Int {
      every done: Size {
        @log.entry(band, done)
          == if @layout.band_of(done) == band and not _rest.has(done) {
            (old @log).newer(band, done, staged.get(done))
          } else {
            (old @log).entry(band, done)
          }
      }
    }

    @log.record(@layout.band_of(block), block, entry)
  }
}

fn Store.refusal(self, block: Int, size: Size) -> Refusal? {
  if not 0 <= block < @blocks() { return :no_such_block(block) }
  if size != @block_size() { return :wrong_size(size) }
  none
}

// The block's previous copy keeps its slot until the new one's marker has landed.
//
// A free slot may still have an old marker while its contents are replaced. That's harmless, since
// a slot is only freed once a newer marker outranks it: another update's, or its band's.
fn Store.log_update(edit self, block: Size, contents: [u8]) {
  spec was = (old self).image()
  spec applies = (old self).is_in_step()
    and block < (old self).blocks()
    and contents.size == (old self).block_size()
  claim if @disk.is_faithful { (old @disk).is_faithful }
  claim if applies and @disk.is_faithful {
    @image().is_sound()
      and was.has_same_owner(@image())
      and was.has_same_tiles_but(@image(), block)
      and (@image().tile(block) == contents or (fails and @image().tile(block) == was.tile(block)))
      and if fails { @finds_every_tile() } else { @is_in_step() }
  }

  claim if fails and applies and @disk.is_faithful {
    was.has_same_tiles(@image())
      or Disk.write_marker(written: :update(block, @last_sequence)) failed _
  }

  claim if succeeds {
    every slot: Int { @log.listings(slot) == (old @log).listings(slot) }
  }

  claim before Disk.write_marker(_, sector, _) {
    Drive.write(sector - old @layout.block_sectors, contents) returned _
  }

  claim if succeeds {
    @log.find(@layout.band_of(block), block) is some(entry) and entry.sequence >= @last_sequence
  }

  claim if succeeds {
    Disk.write_marker(written: :update(block, @last_sequence)) returned _
  }

  // The map is told of the very slot that was written, and only once its marker has landed.
  claim before LogMap.record(_, _, recorded, entry) {
    recorded == block
      and LogMap.take_slot returned some(entry.slot)
      and Drive.write((old @layout).slot_start(entry.slot), contents) returned _
      and Disk.write_marker(
        _,
        (old @layout).slot_marker_sector(entry.slot),
        :update(block, entry.sequence),
      ) returned _
  }

  slot = @log.take_slot() else panic("cleaning frees at least one slot")
  @last_sequence += 1
  entry = Entry { slot, sequence: @last_sequence }
  proof if (old self).is_in_step() {
    prove (old @log).listings(slot) == @log.listings(slot) + 1
    prove @log.listings(slot) == 0 and slot < @layout.slots
    image.a_home_is_in_its_band(@layout, block)
    image.an_unlisted_slot_is_free(@image(), @log, slot)
  }

  proof image.writing(@disk, @layout, :slot(slot), contents)
  proof image.filling_a_free_slot_is_safe(@image(), @next_image(), slot)
  proof image.the_map_stays_right(@image(), @next_image(), @log, old @last_sequence)
  proof image.the_map_finds_every_tile(@image(), @log)
  @disk.write(@layout.slot_start(slot), contents)

  proof image.marking(@disk, @layout, :slot_marker(slot), :update(block, @last_sequence))
  proof image.marking_a_slot_is_safe(@image(), @next_image(), block, entry)
  spec filled = @image()
  @disk.write_marker(@layout.slot_marker_sector(slot), :update(block, @last_sequence)) catch e {
    updates = Map.of_pairs([(block, entry)])
    proof image.a_cut_update_hides_no_tile(filled, @image(), @log, block, entry, updates)
    @doubt = :landing(updates)
    fail e
  }

  spec unrecorded = @log
  @log.record(@layout.band_of(block), block, entry)
  proof image.the_map_follows_an_update(filled, @image(), unrecorded, @log, block, entry)
}

// Moves all of a band's pending updates from the log to the band.
fn Store.clean(edit self, band: Size) {
  spec was = (old self).image()
  claim if @disk.is_faithful { (old @disk).is_faithful }
  claim if @disk.is_faithful and (old self).is_in_step() and (old @log).has_backlog(band) {
    @image().is_sound()
      and was.has_same_owner(@image())
      and was.has_same_tiles(@image())
      and if fails { @finds_every_tile() } else { @is_in_step() }
  }

  claim every slot: Int { @log.listings(slot) == (old @log).listings(slot) }
  claim if succeeds { (old @log).clears(@log, band) }
  claim fails == (Drive.read failed _ or Drive.write failed _)

  // Its slots can't be used again until the rewrite has finished.
  claim before LogMap.clear_band(_, cleared) { bands.rewrite(band: cleared) returned _ }
  claim if fails { identical(@log, old @log) }

  proof image.the_map_finds_every_tile(was, @log)
  @merge(band)
  proof image.a_backlog_is_ahead_of_its_band(was, @log, band, @last_sequence)
  bands.rewrite(edit @disk, @layout, band, @last_sequence, @band_buffer) catch e {
    proof image.a_cut_rewrite_hides_no_tile(was, @image(), @log, band, @band_buffer)
    @doubt = :rewrite(band)
    fail e
  }

  @log.clear_band(band)
  @rewrites += 1
  if @rewrites % @layout.bands == 0 { @log.fade_history() }
  proof image.the_map_follows_a_rewrite(was, @image(), old @log, @log, band, @last_sequence)
}

// Reads a band into the buffer, and its pending updates over it.
fn Store.merge(edit self, band: Size) {
  spec was = (old self).image()
  spec size = (old @layout).sectors_of(:spare) * sector_size
  spec applies = was.fits() and was.is_at_rest() and was.is_mapped_by(old @log)
  claim identical(@disk.now, (old @disk).now)
  claim if @disk.is_faithful { (old @disk).is_faithful }
  claim if succeeds and applies and @disk.is_faithful and @band_buffer.size == size {
    was.is_merged_in(@band_buffer, band)
  }

  @band_buffer.grow_to(@layout.band_size(), 0)
  @disk.read(@layout.band_start(band), edit @band_buffer)
  proof image.a_band_lacks_only_its_backlog(was, @log, band, @band_buffer)

  block_size = @block_size()
  updates = @log.backlogs[band].entries
  for block, entry in updates {
    invariant identical(@disk.now, (old @disk).now)
    invariant if @disk.is_faithful { (old @disk).is_faithful }
    invariant if applies and @disk.is_faithful and @band_buffer.size == size {
      every done: Size { _rest.has(done) or was.has_merged(@band_buffer, band, done) }
    }

    spec before = @band_buffer
    edit home = @band_buffer.chunk(@layout.place_in_band(block), block_size)
    @disk.read(@layout.slot_start(entry.slot), edit home)
    proof if applies and @disk.is_faithful and @band_buffer.size == size {
      image.a_home_is_in_its_band(@layout, block)
      prove was.fills_home(before, @band_buffer, block, @layout.start_of(:slot(entry.slot)))
      image.an_entry_is_the_newest_copy(was, @log, band, block)
      image.an_update_goes_to_its_home(was, before, @band_buffer, block, entry)
    }
  }
}
