// Why a read finds its tile, even on a disk where a write or a revision was cut.

part of image

// The block's tile is in the slot that the map says, or else in its band.
pub spec fn Image.maps(self, log: LogMap, block: Size) -> Bool {
  @has_copy(block, log.entry(@layout.band_of(block), block))
}

// The block's tile is in this slot, or in its band if there's none.
pub spec fn Image.has_copy(self, block: Size, found: Entry?) -> Bool {
  @newest(block) == found and not @is_unfinished(@layout.band_of(block))
}

pub spec fn Image.maps_all(self, log: LogMap) -> Bool {
  opaque
  every block: Size { @maps(log, block) }
}

// The band's tiles are in the buffer, and the rest are where the map says.
pub spec fn Image.maps_all_but_band(self, log: LogMap, band: Size, buffer: [u8]) -> Bool {
  opaque
  every block: Size {
    if @layout.band_of(block) == band {
      @home_in(buffer, block) == @tile(block)
    } else {
      @maps(log, block)
    }
  }
}

// Each of these updates that has landed is its block's tile, and the rest are where the map says.
pub spec fn Image.maps_all_but_landed(self, log: LogMap, updates: Map<Size, Entry>) -> Bool {
  opaque
  every block: Size { @maps_unless_landed(log, block, updates.get(block)) }
}

pub spec fn Image.maps_unless_landed(self, log: LogMap, block: Size, update: Entry?) -> Bool {
  entry = update else return @maps(log, block)
  entry.slot < @layout.slots
    and if @has_landed(block, entry) { @has_copy(block, entry) } else { @maps(log, block) }
}

pub spec fn Image.has_landed(self, block: Size, entry: Entry) -> Bool {
  @marker_in(:slot_marker(entry.slot)) == :update(block, entry.sequence)
    and @revising_after() is none
}

// Whatever has happened to this band, the others' blocks are read as they were.
pub spec fn Image.keeps_other_bands(self, now: Image, band: Size) -> Bool {
  every block: Size {
    @layout.band_of(block) == band or now.has_copy(block, @newest(block))
  }
}

pub proof fn a_tile_is_in_its_copy(
  image: Image,
  block: Size,
  found: Entry?,
  sector: Int,
  contents: [u8],
) {
  spec layout = image.layout
  spec skip = block % layout.blocks_per_band * layout.block_sectors

  require block < layout.bands * layout.blocks_per_band
  require contents.size == layout.block_sectors * sector_size

  claim if image.fits() and image.has_copy(block, found) and image.surface.shows(sector, contents) {
    match found {
      some(entry) => if sector == layout.start_of(:slot(entry.slot)) {
        contents == image.tile(block)
      }
      none => if sector == layout.start_of(:band(layout.band_of(block))) + skip {
        contents == image.tile(block)
      }
    }
  }
}

// The map is still right after anything that changes no block's copy and leaves no band ruined.
pub proof fn the_map_finds_every_tile(was: Image, log: LogMap) {
  spec applies = was.is_sound() and was.is_mapped_by(log)
  claim if applies and was.has_whole_bands() { was.maps_all(log) }
  claim if applies {
    every now: Image {
      if was.is_like(now) and now.has_whole_bands() { now.maps_all(log) }
    }
  }

  if not applies { return }
  prove every block: Size {
    log.entry(was.layout.band_of(block), block) == was.newest(block)
  } by {
    a_block_is_mapped(was, log, block)
  }
}

pub proof fn a_block_is_mapped(image: Image, log: LogMap, block: Size) {
  spec applies = image.is_sound() and image.is_mapped_by(log)
  claim if applies {
    log.entry(image.layout.band_of(block), block) == image.newest(block)
  }

  if not applies { return }
  if image.newest(block) is some(entry) { prove image.has_sound_slot(entry.slot) }
}

pub proof fn a_cut_rewrite_hides_no_tile(
  was: Image,
  now: Image,
  log: LogMap,
  band: Size,
  buffer: [u8],
) {
  spec applies = was.is_sound()
    and was.is_mapped_by(log)
    and was.is_merged_in(buffer, band)
    and now.layout == was.layout
    and was.has_same_tiles(now)
    and was.keeps_other_bands(now, band)
  claim if applies { now.maps_all_but_band(log, band, buffer) }

  if not applies { return }
  prove every block: Size { was.layout.band_of(block) == band or now.maps(log, block) } by {
    a_block_is_mapped(was, log, block)
  }
}

pub proof fn a_cut_update_hides_no_tile(
  was: Image,
  now: Image,
  log: LogMap,
  block: Size,
  entry: Entry,
  updates: Map<Size, Entry>,
) {
  spec applies = was.is_sound()
    and was.is_mapped_by(log)
    and now.is_at_rest()
    and entry.slot < was.layout.slots
    and (if now.has_landed(block, entry) { was.logs(now, block, entry) } else { was.is_like(now) })
    and every other: Size {
      updates.get(other) == if other == block { some(entry) } else { none }
    }

  claim if applies { now.maps_all_but_landed(log, updates) }

  if not applies { return }
  prove every other: Size { now.maps_unless_landed(log, other, updates.get(other)) } by {
    a_block_is_mapped(was, log, other)
  }
}

pub proof fn a_cut_landing_hides_no_tile(
  was: Image,
  now: Image,
  log: LogMap,
  staged: Map<Size, Entry>,
) {
  spec applies = was.may_land(staged)
    and was.is_mapped_by(log)
    and (was.lands(now, staged) or (was.is_like(now) and now.revising_after() is not none))
  claim if applies { now.maps_all_but_landed(log, staged) }

  if not applies { return }
  prove every block: Size { now.maps_unless_landed(log, block, staged.get(block)) } by {
    a_block_is_mapped(was, log, block)
  }
}
