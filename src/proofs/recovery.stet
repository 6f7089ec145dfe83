// Why opening a disk changes no tile, and finds each one's newest copy.

part of image

// The band starts with this many of the spare's sectors.
pub spec fn Image.has_copied(self, band: Size, sectors: Int) -> Bool {
  opaque
  part_of(@bytes_in(:band(band)), 0, sectors) == part_of(@bytes_in(:spare), 0, sectors)
}

// This is cited between reading a piece of the spare and writing it.
pub proof fn copying_a_piece(disk: Disk, layout: Layout, band: Size, skip: Int, piece: [u8]) {
  spec was = Image.of(disk, layout)
  spec now = Image.next(disk, layout)
  spec first = layout.start_of(:band(band)) + skip
  spec applies = was.has_part(:band(band), skip, piece.size)
    and was.has_copied(band, skip)
    and was.surface.shows(layout.start_of(:spare) + skip, piece)
    and was.surface.may_become(now.surface, first, piece.size)
  claim if applies { was.differs_only_in(now, :band(band)) }
  claim if applies and now.surface.shows(first, piece) {
    now.has_copied(band, skip + piece.size / sector_size)
  }

  if not applies { return }
  a_write_stays_in_its_area(was, now, :band(band), skip, piece.size)
  if not now.surface.shows(first, piece) { return }
  shown_bytes_are_in_their_area(was, :spare, skip, piece)
  shown_bytes_are_in_their_area(now, :band(band), skip, piece)
  unfold was.has_copied(band, skip)
  unfold now.has_copied(band, skip + piece.size / sector_size)
  equal_parts_join(now.bytes_in(:band(band)), was.bytes_in(:spare), skip, piece.size / sector_size)
}

proof fn equal_parts_join(a: [u8], b: [u8], skip: Int, more: Int) {
  require skip >= 0, more >= 0, a.size == b.size, (skip + more) * sector_size <= a.size
  require part_of(a, 0, skip) == part_of(b, 0, skip),
    part_of(a, skip, more) == part_of(b, skip, more)
  claim part_of(a, 0, skip + more) == part_of(b, 0, skip + more)
}

pub proof fn a_whole_copy_is_the_spare(image: Image, band: Size) {
  claim if image.fits()
      and band < image.layout.bands
      and image.has_copied(band, image.layout.sectors_of(:spare)) {
    image.bytes_in(:band(band)) == image.bytes_in(:spare)
  }

  if not (image.fits() and band < image.layout.bands) { return }
  unfold image.fits()
  unfold image.has_copied(band, image.layout.sectors_of(:spare))
  unfold image.bytes_in(:spare)
  unfold image.bytes_in(:band(band))
  an_area_is_on_the_disk(image.layout, image.surface.shape, :spare)
  an_area_is_on_the_disk(image.layout, image.surface.shape, :band(band))
}

pub proof fn the_spare_names_a_band(image: Image) {
  claim if image.has_sound_bands() and image.marker_in(:spare_marker) is some(found) {
    found is :saved(band, _) and band < image.layout.bands
  }

  unfold image.has_sound_bands()
}
