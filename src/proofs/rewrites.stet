// Why each of a rewrite's five writes is safe, however it's cut. Each public lemma is cited just
// before its write.

part of image

// These bytes are the band's tiles, with all of their updates.
pub spec fn Image.is_merged_in(self, contents: [u8], band: Int) -> Bool {
  every block: Size { @has_merged(contents, band, block) }
}

pub spec fn Image.has_merged(self, contents: [u8], band: Int, block: Size) -> Bool {
  @layout.band_of(block) != band or @home_in(contents, block) == @tile(block)
}

// If the band's marker already had this number, recovery would take the rewrite for finished.
pub spec fn Image.may_rewrite(self, band: Size, through: Sequence, contents: [u8]) -> Bool {
  @is_sound()
    and @is_at_rest()
    and band < @layout.bands
    and @merged_through(band) < through
    and @has_no_update_after(through)
    and @is_merged_in(contents, band)
}

// The spare's marker has landed, and the band's hasn't.
pub spec fn Image.is_rewriting(self, band: Size, through: Sequence) -> Bool {
  @is_sound()
    and band < @layout.bands
    and @marker_in(:spare_marker) == :saved(band, through)
    and @is_unfinished(band)
}

// The band has taken over all of its updates from the log, and no tile has changed.
pub spec fn Image.merges(self, now: Image, band: Size, through: Sequence) -> Bool {
  now.layout == @layout
    and now.is_sound()
    and every block: Size { @merges_block(now, band, through, block) }
}

spec fn Image.merges_block(self, now: Image, band: Size, through: Sequence, block: Size) -> Bool {
  if @layout.band_of(block) != band { return @keeps(now, block) }
  now.tile(block) == @tile(block)
    and now.newest(block) is none
    and now.merged_through(band) == through
}

pub proof fn erasing_the_spare_marker_is_safe(
  disk: Disk,
  layout: Layout,
  band: Size,
  through: Sequence,
  contents: [u8],
) {
  spec was = Image.of(disk, layout)
  spec now = Image.next(disk, layout)
  spec applies = was.may_rewrite(band, through, contents)
    and not was.is_torn(:spare_marker)
    and was.may_be_marked(now, :spare_marker, none)
  claim if applies {
    was.is_like(now) and now.may_rewrite(band, through, contents)
  }

  if not applies { return }
  an_unseen_write_changes_nothing(was, now, :spare_marker)
}

pub proof fn filling_the_spare_is_safe(
  disk: Disk,
  layout: Layout,
  band: Size,
  through: Sequence,
  contents: [u8],
) {
  spec was = Image.of(disk, layout)
  spec now = Image.next(disk, layout)
  spec applies = was.may_rewrite(band, through, contents) and was.differs_only_in(now, :spare)
  claim if applies {
    was.is_like(now) and now.may_rewrite(band, through, contents)
  }

  if not applies { return }
  an_unseen_write_changes_nothing(was, now, :spare)
}

// The rewrite counts exactly if the spare's marker lands.
pub proof fn marking_the_spare_is_safe(disk: Disk, layout: Layout, band: Size, through: Sequence) {
  spec was = Image.of(disk, layout)
  spec now = Image.next(disk, layout)
  spec written = Marker.saved(band, through)
  spec landed = now.marker_in(:spare_marker) == written
  spec applies = was.may_rewrite(band, through, was.bytes_in(:spare))
    and was.is_erased(:spare_marker)
    and was.may_be_marked(now, :spare_marker, written)
  claim if applies and landed {
    was.merges(now, band, through) and now.is_rewriting(band, through)
  }

  claim if applies and not landed { was.is_like(now) }

  if not applies { return }
  unfold was.has_sound_bands()
  if landed {
    the_spare_stands_in(was, now, band, through)
  } else {
    an_unseen_write_changes_nothing(was, now, :spare_marker)
  }
}

proof fn the_spare_stands_in(was: Image, now: Image, band: Size, through: Sequence) {
  require was.may_rewrite(band, through, was.bytes_in(:spare))
  require was.differs_only_in(now, :spare_marker), now.has_sound_bands()
  require now.is_unfinished(band), now.merged_through(band) == through
  require every other: Int { other == band or was.keeps_band(now, other) }
  claim was.merges(now, band, through)

  prove every block: Size {
    was.merges_block(now, band, through, block) and was.leads_to(now, block)
  } by {
    if was.layout.band_of(block) == band {
      if now.newest(block) is some(entry) { prove was.sequence_in(entry.slot, block) <= through }

      // The spare's marker outranks the block's copies in the log, so it's read from the spare.
      prove now.newest(block) is none
    }
  }

  the_log_stays_sound(was, now)
}

// Whatever is done to the band, its tiles are read from the spare.
pub proof fn filling_the_band_is_safe(disk: Disk, layout: Layout, band: Size, through: Sequence) {
  spec was = Image.of(disk, layout)
  spec now = Image.next(disk, layout)
  spec applies = was.is_rewriting(band, through) and was.differs_only_in(now, :band(band))
  claim if applies { was.is_like(now) and now.is_rewriting(band, through) }

  if not applies { return }
  an_unseen_write_changes_nothing(was, now, :band(band))
}

pub proof fn marking_the_band_is_safe(disk: Disk, layout: Layout, band: Size, through: Sequence) {
  spec was = Image.of(disk, layout)
  spec now = Image.next(disk, layout)
  spec written = Marker.merged(band, through)
  spec applies = was.is_rewriting(band, through)
    and was.bytes_in(:band(band)) == was.bytes_in(:spare)
    and was.may_be_marked(now, :band_marker(band), written)
  claim if applies { was.is_like(now) }
  claim if applies and now.marker_in(:band_marker(band)) == written { now.is_at_rest() }

  if not applies { return }
  an_unseen_write_changes_nothing(was, now, :band_marker(band))
}
