// Why cleaning builds the right band in memory, and leaves the map right.

part of image

pub proof fn a_band_lacks_only_its_backlog(image: Image, log: LogMap, band: Size, contents: [u8]) {
  spec applies = image.fits()
    and image.is_at_rest()
    and image.is_mapped_by(log)
    and band < log.backlogs.size
    and contents.size == image.layout.sectors_of(:spare) * sector_size
    and image.surface.shows(image.layout.start_of(:band(band)), contents)
  claim if applies {
    every block: Size {
      log.backlogs[band].entries.has(block) or image.has_merged(contents, band, block)
    }
  }
}

// A block's home has been filled from this sector, and the rest of the buffer is as it was.
pub spec fn Image.fills_home(self, was: [u8], now: [u8], block: Size, sector: Int) -> Bool {
  size = @layout.block_sectors * sector_size
  start = block % @layout.blocks_per_band * size
  now.size == was.size
    and 0 <= start <= now.size - size
    and @surface.shows(sector, now[start..start + size])
    and every at in 0..was.size { start <= at < start + size or now[at] == was[at] }
}

pub proof fn an_update_goes_to_its_home(
  image: Image,
  was: [u8],
  now: [u8],
  block: Size,
  entry: Entry,
) {
  spec sector = image.layout.start_of(:slot(entry.slot))
  spec applies =
    image.fits() and image.newest(block) == entry and image.fills_home(was, now, block, sector)
  claim if applies { image.home_in(now, block) == image.tile(block) }
  claim if applies {
    every other: Size {
      other == block
        or image.layout.band_of(other) != image.layout.band_of(block)
        or image.home_in(now, other) == image.home_in(was, other)
    }
  }
}

pub proof fn an_entry_is_the_newest_copy(image: Image, log: LogMap, band: Size, block: Size) {
  claim if image.is_mapped_by(log) and log.entry(band, block) is some(entry) {
    band < image.layout.bands
      and image.layout.band_of(block) == band
      and image.newest(block) == entry
  }
}

pub proof fn a_backlog_is_ahead_of_its_band(image: Image, log: LogMap, band: Size, last: Sequence) {
  spec applies =
    image.is_mapped_by(log) and image.has_no_update_after(last) and log.has_backlog(band)
  claim if applies {
    band < image.layout.bands and image.merged_through(band) < last
  }

  if not applies { return }
  block = log.backlogs[band].entries.entry_list()[0].key
  an_entry_is_the_newest_copy(image, log, band, block)
}

pub proof fn the_map_follows_a_rewrite(
  was: Image,
  now: Image,
  old_log: LogMap,
  log: LogMap,
  band: Size,
  through: Sequence,
) {
  spec applies = was.is_mapped_by(old_log)
    and was.has_no_update_after(through)
    and was.merges(now, band, through)
    and old_log.clears(log, band)
  claim if applies { now.is_mapped_by(log) and now.has_no_update_after(through) }
}
