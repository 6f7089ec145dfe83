// From sectors to areas: what a read finds in one, and that a write changes no other.

part of image

pub spec fn Image.has_part(self, area: Area, skip: Int, size: Int) -> Bool {
  @fits()
    and @layout.has(area)
    and skip >= 0
    and size > 0
    and size % sector_size == 0
    and skip + size / sector_size <= @layout.sectors_of(area)
}

pub spec fn Image.differs_only_in(self, now: Image, area: Area) -> Bool {
  now.layout == @layout
    and now.fits()
    and (area is :label | :owner(_) or @has_same_owner(now))
    and (area is :spare_marker | :slot_marker(_) or now.has_no_tear() == @has_no_tear())
    and every other: Area { other == area or now.bytes_in(other) == @bytes_in(other) }
    and every other: Area { other == area or now.marker_in(other) == @marker_in(other) }
    and every other: Area { other == area or now.is_erased(other) == @is_erased(other) }
}

// For bytes that were read or written `skip` sectors into an area.
pub proof fn shown_bytes_are_in_their_area(image: Image, area: Area, skip: Int, bytes: [u8]) {
  spec first = image.layout.start_of(area) + skip
  claim if image.has_part(area, skip, bytes.size) and image.surface.shows(first, bytes) {
    image.bytes_in(area).size == image.layout.sectors_of(area) * sector_size
      and part_of(image.bytes_in(area), skip, bytes.size / sector_size) == bytes
  }

  if not image.has_part(area, skip, bytes.size) { return }
  an_area_is_on_the_disk(image.layout, image.surface.shape, area)
}

pub proof fn a_marker_is_in_its_area(image: Image, area: Area) {
  spec sector = image.layout.start_of(area)
  claim if image.fits() and image.layout.has(area) {
    image.surface.has_room(sector, sector_size)
      and image.marker_in(area) == image.surface.marker_at(sector)
      and image.is_erased(area) == image.surface.is_blank(sector)
  }
}

pub proof fn a_write_stays_in_its_area(was: Image, now: Image, area: Area, skip: Int, size: Int) {
  spec first = was.layout.start_of(area) + skip
  spec applies = now.layout == was.layout
    and was.has_part(area, skip, size)
    and was.surface.may_become(now.surface, first, size)
  claim if applies { was.differs_only_in(now, area) }
  claim if applies {
    part_of(now.bytes_in(area), 0, skip) == part_of(was.bytes_in(area), 0, skip)
  }

  if not applies { return }
  an_area_is_on_the_disk(was.layout, was.surface.shape, area)
  prove was.surface.shape.spares_the_rest(was.surface.bytes, now.surface.bytes, first, size)
  prove every other: Area {
    other == area
      or (now.bytes_in(other) == was.bytes_in(other)
        and now.marker_in(other) == was.marker_in(other)
        and now.is_erased(other) == was.is_erased(other))
  } by {
    if other != area and was.layout.has(other) {
      an_area_is_on_the_disk(was.layout, was.surface.shape, other)
      areas_are_apart(was.layout, was.surface.shape, area, first + size / sector_size, other)
    }
  }

  a_tear_stays_in_its_area(was, now, area, 0)
}

proof fn a_tear_stays_in_its_area(was: Image, now: Image, area: Area, first: Size) {
  require now.layout == was.layout
  require every other: Area {
    other == area or now.marker_in(other) == was.marker_in(other)
  }

  require every other: Area {
    other == area or now.is_erased(other) == was.is_erased(other)
  }

  claim area is :spare_marker | :slot_marker(_)
    or now.has_no_tear_from(first) == was.has_no_tear_from(first)
  claim if was.has_no_tear_from(first) and not now.is_torn(area) { now.has_no_tear_from(first) }
}

pub proof fn a_home_is_in_its_band(layout: Layout, block: Size) {
  spec skip = block % layout.blocks_per_band * layout.block_sectors
  claim (block < layout.bands * layout.blocks_per_band) == (layout.band_of(block) < layout.bands)
  claim 0 <= skip and skip + layout.block_sectors <= layout.blocks_per_band * layout.block_sectors
}

// The two lemmas that follow are cited just before a write, and say what it will do.

pub proof fn writing(disk: Disk, layout: Layout, area: Area, bytes: [u8]) {
  spec was = Image.of(disk, layout)
  spec now = Image.next(disk, layout)
  spec first = layout.start_of(area)
  claim if was.fits()
      and layout.has(area)
      and bytes.size == layout.sectors_of(area) * sector_size
      and was.surface.may_become(now.surface, first, bytes.size) {
    was.differs_only_in(now, area)
      and if now.surface.shows(first, bytes) { now.bytes_in(area) == bytes }
  }

  if not (was.fits() and layout.has(area)) { return }
  an_area_is_on_the_disk(layout, was.surface.shape, area)
  a_write_stays_in_its_area(was, now, area, 0, bytes.size)
}

pub proof fn marking(disk: Disk, layout: Layout, area: Area, written: Marker?) {
  spec was = Image.of(disk, layout)
  spec now = Image.next(disk, layout)
  spec sector = layout.start_of(area)
  claim if was.fits()
      and layout.has(area)
      and was.surface.may_become(now.surface, sector, sector_size)
      and was.surface.may_be_marked(now.surface, sector, written) {
    was.may_be_marked(now, area, written)
      and now.surface.has_room(sector, sector_size)
      and now.marker_in(area) == now.surface.marker_at(sector)
      and now.is_erased(area) == now.surface.is_blank(sector)
  }

  if not (was.fits() and layout.has(area)) { return }
  an_area_is_on_the_disk(layout, was.surface.shape, area)
  a_write_stays_in_its_area(was, now, area, 0, sector_size)
  if was.differs_only_in(now, area) { a_tear_stays_in_its_area(was, now, area, 0) }
}

pub spec fn Image.may_be_marked(self, now: Image, area: Area, written: Marker?) -> Bool {
  found = now.marker_in(area)
  @differs_only_in(now, area)
    and (@is_torn(area) or found is none or found == written or found == @marker_in(area))
    and (not @has_no_tear() or now.is_torn(area) or now.has_no_tear())
}
