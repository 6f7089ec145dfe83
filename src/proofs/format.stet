// Why a disk that's just been formatted is sound, and holds only zeros.

part of image

pub spec fn Image.is_blank_slot(self, slot: Int) -> Bool { @is_erased(:slot_marker(slot)) }

pub spec fn Image.is_blank_band(self, band: Size) -> Bool {
  @marker_in(:band_marker(band)) == :merged(band, 0)
    and @bytes_in(:band(band)) == repeated_byte(0, @layout.sectors_of(:band(band)) * sector_size)
}

pub spec fn Image.is_blank_up_to(self, end: Size) -> Bool {
  @fits() and @is_erased(:spare_marker) and every band in 0..end { @is_blank_band(band) }
}

pub spec fn Image.has_blank_bands(self) -> Bool { @is_blank_up_to(@layout.bands) }

// The band and its marker are new, and the other bands and the spare's marker are as they were.
pub spec fn Image.overwrites(self, now: Image, band: Size, through: Sequence, bytes: [u8]) -> Bool {
  now.layout == @layout
    and now.fits()
    and now.bytes_in(:band(band)) == bytes
    and now.marker_in(:band_marker(band)) == :merged(band, through)
    and now.is_erased(:spare_marker) == @is_erased(:spare_marker)
    and every other: Size {
      other == band
        or (now.bytes_in(:band(other)) == @bytes_in(:band(other))
          and now.marker_in(:band_marker(other)) == @marker_in(:band_marker(other)))
    }
}

pub proof fn blanking_a_band(was: Image, now: Image, band: Size, zeros: [u8]) {
  claim if was.is_blank_up_to(band)
      and band < was.layout.bands
      and zeros == repeated_byte(0, was.layout.sectors_of(:spare) * sector_size)
      and was.overwrites(now, band, 0, zeros) {
    now.is_blank_up_to(band + 1)
  }
}

pub spec fn Image.has_only_zeros(self) -> Bool {
  every block: Size {
    if @layout.band_of(block) < @layout.bands {
      @tile(block) == repeated_byte(0, @layout.block_sectors * sector_size)
    }
  }
}

pub spec fn Image.is_blank(self) -> Bool {
  @has_blank_bands() and every slot in 0..@layout.slots { @is_blank_slot(slot) }
}

pub proof fn a_blank_disk_is_sound(image: Image, log: LogMap) {
  require image.is_blank(), log.is_empty(image.layout.bands)
  claim image.has_sound_bands() and image.has_sound_log() and image.is_at_rest()
  claim image.has_no_tear()
  claim image.is_mapped_by(log) and image.has_no_update_after(0) and image.has_only_zeros()

  prove every area: Area {
    if area is :slot_marker(slot) and 0 <= slot < image.layout.slots { image.is_erased(area) }
  } by {
    if area is :slot_marker(slot) and 0 <= slot < image.layout.slots {
      prove image.is_blank_slot(slot)
    }
  }

  prove every block: Size { image.is_unwritten(block) } by {
    a_blank_block_is_unwritten(image, block)
  }
}

spec fn Image.is_unwritten(self, block: Size) -> Bool {
  @newest(block) is none
    and @version(block) == 0
    and if @layout.band_of(block) < @layout.bands {
      @tile(block) == repeated_byte(0, @layout.block_sectors * sector_size)
    }
}

proof fn a_blank_block_is_unwritten(image: Image, block: Size) {
  require image.is_blank()
  claim image.is_unwritten(block)

  if image.newest(block) is some(entry) { prove image.is_blank_slot(entry.slot) }
  band = image.layout.band_of(block)
  if band < image.layout.bands { prove image.is_blank_band(band) }
}
