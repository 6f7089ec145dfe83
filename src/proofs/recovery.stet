// Why opening a disk changes no tile, and finds each one's newest copy.

part of image

// The band starts with this many of the spare's sectors.
pub spec fn Image.has_copied(self, band: Size, sectors: Int) -> Bool {
  opaque
  part_of(@bytes_in(:band(band)), 0, sectors) == part_of(@bytes_in(:spare), 0, sectors)
}

// This is cited between reading a piece of the spare and writing it.
pub proof fn copying_a_piece(disk: Disk, layout: Layout, band: Size, skip: Int, piece: [u8]) {
  spec was = Image.of(disk, layout)
  spec now = Image.next(disk, layout)
  spec first = layout.start_of(:band(band)) + skip
  spec applies = was.has_part(:band(band), skip, piece.size)
    and was.has_copied(band, skip)
    and was.surface.shows(layout.start_of(:spare) + skip, piece)
    and was.surface.may_become(now.surface, first, piece.size)
  claim if applies { was.differs_only_in(now, :band(band)) }
  claim if applies and now.surface.shows(first, piece) {
    now.has_copied(band, skip + piece.size / sector_size)
  }

  if not applies { return }
  a_write_stays_in_its_area(was, now, :band(band), skip, piece.size)
  if not now.surface.shows(first, piece) { return }
  shown_bytes_are_in_their_area(was, :spare, skip, piece)
  shown_bytes_are_in_their_area(now, :band(band), skip, piece)
}

pub proof fn a_whole_copy_is_the_spare(image: Image, band: Size) {
  claim if image.fits()
      and band < image.layout.bands
      and image.has_copied(band, image.layout.sectors_of(:spare)) {
    image.bytes_in(:band(band)) == image.bytes_in(:spare)
  }
}

pub proof fn the_spare_names_a_band(image: Image) {
  claim if image.has_sound_bands() and image.marker_in(:spare_marker) is some(found) {
    found is :revising(_) or (found is :saved(band, _) and band < image.layout.bands)
  }
}

pub proof fn a_band_at_rest_has_its_marker(image: Image, band: Size) {
  claim if image.has_sound_bands() and image.is_at_rest() and band < image.layout.bands {
    image.marker_in(:band_marker(band)) == :merged(band, image.merged_through(band))
  }
}

// Every marker reads as it did, and nothing else that matters has changed.
pub spec fn Image.reads_like(self, now: Image) -> Bool {
  @is_like(now)
    and @has_same_owner(now)
    and every area: Area { now.marker_in(area) == @marker_in(area) }
}

// This is cited before a marker is settled, which may take two writes or none.
pub proof fn settling_is_safe(was: Image, area: Area) {
  spec sector = was.layout.start_of(area)
  spec applies = was.is_sound() and was.layout.has(area) and area is :spare_marker | :slot_marker(_)
  claim if applies {
    was.surface.has_room(sector, sector_size) and every surface: Surface {
      if was.surface.keeps_marker(surface, sector) { was.settles(Image { ..was, surface }, area) }
    }
  }

  if not applies { return }
  prove every surface: Surface {
    if was.surface.keeps_marker(surface, sector) { was.settles(Image { ..was, surface }, area) }
  } by {
    if was.surface.keeps_marker(surface, sector) {
      a_wipe_changes_nothing(was, Image { ..was, surface }, area)
    }
  }
}

pub spec fn Image.settles(self, now: Image, area: Area) -> Bool {
  sector = @layout.start_of(area)
  @reads_like(now)
    and @differs_only_in(now, area)
    and now.marker_in(area) == now.surface.marker_at(sector)
    and now.is_erased(area) == now.surface.is_blank(sector)
}

pub proof fn settling_a_slot(was: Image, now: Image, slot: Size) {
  spec area = Area.slot_marker(slot)
  claim if was.has_no_tear_from(slot + 1)
      and was.differs_only_in(now, area)
      and not now.is_torn(area) {
    now.has_no_tear_from(slot)
  }
}

proof fn a_wipe_changes_nothing(was: Image, now: Image, area: Area) {
  require was.is_sound(), now.layout == was.layout
  require was.layout.has(area), area is :spare_marker | :slot_marker(_)
  require was.surface.keeps_marker(now.surface, was.layout.start_of(area))
  claim was.settles(now, area)

  a_write_stays_in_its_area(was, now, area, 0, sector_size)
  prove every other: Area { now.marker_in(other) == was.marker_in(other) }
  prove now.has_sound_bands()
  prove every block: Size { was.keeps(now, block) } by { the_newest_copy_stays(was, now, block) }
  the_log_stays_sound(was, now)
}

// The map and the last sequence number take in every slot from `first` on.
pub spec fn Image.is_scanned_from(self, first: Size, log: LogMap, last: Sequence) -> Bool {
  opaque
  log.backlogs.size == @layout.bands
    and every band in 0..@layout.bands {
      every block: Size {
        log.entry(band, block)
          == if @layout.band_of(block) == band { @newest_from(first, block) } else { none }
      }
    }
    and every block: Size { (@newest_from(first, block)?.sequence else 0) <= last }
}

pub proof fn a_scan_starts_empty(image: Image, log: LogMap, last: Sequence) {
  claim if log.is_empty(image.layout.bands) { image.is_scanned_from(image.layout.slots, log, last) }
}

pub proof fn a_slot_names_a_block(image: Image, slot: Size) {
  claim if image.has_sound_log()
      and slot < image.layout.slots
      and image.marker_in(:slot_marker(slot)) is some(found) {
    found is :update(block, _) and block < image.layout.bands * image.layout.blocks_per_band
  }
}

// A slot's update is recorded exactly if its band doesn't hold it already.
pub spec fn Image.scans(self, slot: Size, old_log: LogMap, log: LogMap, last: Sequence) -> Bool {
  match @marker_in(:slot_marker(slot)) {
    some(:update(block, sequence)) if sequence > @merged_through(@layout.band_of(block)) => sequence
        <= last
      and old_log.records(log, @layout.band_of(block), block, Entry { slot, sequence })
    else => identical(log.backlogs, old_log.backlogs)
  }
}

pub proof fn scanning_a_slot(
  image: Image,
  slot: Size,
  old_log: LogMap,
  old_last: Sequence,
  log: LogMap,
  last: Sequence,
) {
  spec applies = slot < image.layout.slots
    and image.is_at_rest()
    and image.is_scanned_from(slot + 1, old_log, old_last)
    and old_last <= last
    and image.scans(slot, old_log, log, last)
  claim if applies { image.is_scanned_from(slot, log, last) }
}

pub proof fn a_whole_scan_gives_the_map(image: Image, log: LogMap, last: Sequence) {
  spec applies = image.has_sound_bands()
    and image.is_scanned_from(0, log, last)
    and every band in 0..image.layout.bands { image.merged_through(band) <= last }
  claim if applies { image.is_mapped_by(log) and image.has_no_update_after(last) }
}
