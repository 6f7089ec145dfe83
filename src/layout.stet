// Where everything goes on the disk.
//
//     unshingled:  label | two owner markers | spare's marker | bands' markers | the log's slots
//     shingled:    spare band | the bands that hold blocks
//
// The label and each marker have a sector to themselves, so tearing one harms no other. A slot is a
// block's contents, followed by a marker that says which block it is.
//
// A revision borrows the sector of the spare's marker while it's being written.
//
// The label and the owner markers are the header. An old disk has no owner markers.

import ../drive { Count, Geometry, max_sectors, sector_size }

pub const label_sector = 0
pub const full_header_sectors = 3

pub type Misfit = bad_block_size | too_few_bands | no_room_for_log

Misfit is Shown {
  fn text(self) -> Text {
    match self {
      :bad_block_size => "a block must be one or more whole sectors, and fit in a band"
      :too_few_bands => "the disk needs at least two bands, since one is the spare"
      :no_room_for_log => "the unshingled region has no room to log a block"
    }
  }
}

pub type Layout {
  pub readonly header_sectors: Count,
  pub readonly block_sectors: Count,
  pub readonly blocks_per_band: Count,
  pub readonly bands: Count,  // The spare isn't counted.
  pub readonly slots: Count,
  pub readonly spare_start: Size,
  band_sectors: Count,

  // The sectors of the tracks that a write overlaps, up to a band's worth.
  pub readonly overlap_sectors: Count,
}
  claim @blocks_per_band * @block_sectors <= @band_sectors
  claim @overlap_sectors <= @band_sectors
  claim @header_sectors == 1 or @header_sectors == full_header_sectors
  // Every marker and slot is in the unshingled region.
  claim @header_sectors + 1 + @bands + @slots * (@block_sectors + 1) <= @spare_start
  claim @spare_start + (@bands + 1) * @band_sectors <= max_sectors

// The spare and the other bands are exactly the disk's own.
pub spec fn Layout.is_for(self, shape: Geometry) -> Bool {
  @spare_start == shape.unshingled_sectors
    and @band_sectors == shape.tracks_per_band * shape.sectors_per_track
    and @bands + 1 == shape.bands
}

pub fn Layout.new(shape: Geometry, block_size: Int, is_old: Bool = false) -> Layout fails Misfit {
  claim never panics
  claim if succeeds {
    result.is_for(shape)
      and result.block_sectors * sector_size == block_size
      and result.is_old() == is_old
  }

  // It takes a spare and one other band, and room for the markers and one slot.
  claim succeeds
    == (block_size % sector_size == 0
      and 1 <= block_size / sector_size <= shape.tracks_per_band * shape.sectors_per_track
      and shape.bands >= 2
      and shape.unshingled_sectors
        >= (if is_old { 2 } else { 4 }) + (shape.bands - 1) + block_size / sector_size + 1)

  block_sectors = block_size / sector_size
  band_sectors = shape.band_sectors()
  if block_size % sector_size != 0 or not 1 <= block_sectors <= band_sectors {
    fail :bad_block_size
  }

  bands = shape.bands - 1
  if bands < 1 { fail :too_few_bands }

  header_sectors = if is_old { 1 } else { full_header_sectors }
  slots = (shape.unshingled_sectors - header_sectors - 1 - bands) / (block_sectors + 1)
  if slots < 1 { fail :no_room_for_log }

  Layout {
    header_sectors,
    block_sectors,
    blocks_per_band: band_sectors / block_sectors,
    bands,
    slots,
    spare_start: shape.unshingled_sectors,
    band_sectors,
    overlap_sectors: min(shape.overlap, shape.tracks_per_band) * shape.sectors_per_track,
  }
}

pub fn Layout.is_old(self) -> Bool { @header_sectors == 1 }
pub fn Layout.blocks(self) -> Size { @bands * @blocks_per_band }
pub fn Layout.block_size(self) -> Size { @block_sectors * sector_size }

// The bytes of a band that hold blocks. Any sectors after the last whole block go unused.
pub fn Layout.band_size(self) -> Size { @blocks_per_band * @block_size() }

pub fn Layout.band_of(self, block: Size) -> Size { block / @blocks_per_band }
pub fn Layout.place_in_band(self, block: Size) -> Size { block % @blocks_per_band }

// The rest return sector numbers.

pub fn owner_sector(place: Size) -> Size { 1 + place }

pub fn Layout.spare_marker_sector(self) -> Size { @header_sectors }

pub fn Layout.band_marker_sector(self, band: Size) -> Size { @header_sectors + 1 + band }

pub fn Layout.slot_start(self, slot: Size) -> Size {
  @header_sectors + 1 + @bands + slot * (@block_sectors + 1)
}

pub fn Layout.slot_marker_sector(self, slot: Size) -> Size { @slot_start(slot) + @block_sectors }

pub fn Layout.band_start(self, band: Size) -> Size { @spare_start + (band + 1) * @band_sectors }

pub fn Layout.home_of(self, block: Size) -> Size {
  @band_start(@band_of(block)) + @place_in_band(block) * @block_sectors
}

// The parts of the disk, as the proofs name them. Each write is meant for one of these.
pub spec type Area =
  | label
  | owner(Int)
  | spare_marker
  | band_marker(Int)
  | slot(Int)
  | slot_marker(Int)
  | spare
  | band(Int)

pub spec fn Layout.has(self, area: Area) -> Bool {
  match area {
    :label | :spare_marker | :spare => true
    :owner(place) => 0 <= place < @header_sectors - 1
    :band_marker(band) | :band(band) => 0 <= band < @bands
    :slot(slot) | :slot_marker(slot) => 0 <= slot < @slots
  }
}

// The area's first sector. It's worked out apart from the code above, so that it can check that.
pub spec fn Layout.start_of(self, area: Area) -> Int {
  match area {
    :label => 0
    :owner(place) => 1 + place
    :spare_marker => @header_sectors
    :band_marker(band) => @header_sectors + 1 + band
    :slot(slot) => @header_sectors + 1 + @bands + slot * (@block_sectors + 1)
    :slot_marker(slot) =>
      @header_sectors + 1 + @bands + slot * (@block_sectors + 1) + @block_sectors
    :spare => @spare_start
    :band(band) => @spare_start + (band + 1) * @band_sectors
  }
}

pub spec fn Layout.sectors_of(self, area: Area) -> Int {
  match area {
    :label | :owner(_) | :spare_marker | :band_marker(_) | :slot_marker(_) => 1
    :slot(_) => @block_sectors
    :spare | :band(_) => @blocks_per_band * @block_sectors
  }
}

pub proof fn an_area_is_on_the_disk(layout: Layout, shape: Geometry, area: Area) {
  require layout.is_for(shape), layout.has(area)

  claim layout.start_of(area) >= 0 and layout.sectors_of(area) >= 1
  claim (layout.start_of(area) + layout.sectors_of(area)) * sector_size <= shape.size()
}

// A write that ends in one area can't ruin another.
pub proof fn areas_are_apart(layout: Layout, shape: Geometry, area: Area, end: Int, other: Area) {
  require layout.is_for(shape), layout.has(area), layout.has(other), other != area
  require layout.start_of(area) < end <= layout.start_of(area) + layout.sectors_of(area)

  claim layout.start_of(other) + layout.sectors_of(other) <= layout.start_of(area)
    or shape.end_of_harm(end) <= layout.start_of(other)
}

// No proof cites the last three lemmas. They stay because they're about the sectors that the code
// works out, where `areas_are_apart` is about `start_of`. This one carries it over to the code.
pub proof fn the_code_finds_each_area(layout: Layout, slot: Size, band: Size) {
  require slot < layout.slots, band < layout.bands

  claim layout.spare_marker_sector() == layout.start_of(:spare_marker)
  claim layout.band_marker_sector(band) == layout.start_of(:band_marker(band))
  claim layout.slot_start(slot) == layout.start_of(:slot(slot))
  claim layout.slot_marker_sector(slot) == layout.start_of(:slot_marker(slot))
  claim layout.band_start(band) == layout.start_of(:band(band))
}

// A whole band is one area, so only this and the next say where the blocks lie within it.
pub proof fn a_block_is_inside_its_band(layout: Layout, block: Size) {
  require block < layout.bands * layout.blocks_per_band

  claim layout.band_of(block) < layout.bands
  claim layout.band_start(layout.band_of(block)) <= layout.home_of(block)
  claim layout.home_of(block) + layout.block_sectors
    <= layout.band_start(layout.band_of(block)) + layout.band_sectors
}

pub proof fn blocks_are_apart(layout: Layout, block: Size, later: Size) {
  require block < later

  claim layout.home_of(block) + layout.block_sectors <= layout.home_of(later)
}
