// Why an opening or a format puts earlier Stores out of date for good, and harms no tile.

part of image

// Only the lower owner marker is written, so whatever a tear leaves there, the higher one stays.
pub proof fn taking_over_is_safe(disk: Disk, layout: Layout, place: Size, next: Generation) {
  spec was = Image.of(disk, layout)
  spec now = Image.next(disk, layout)
  spec applies = not layout.is_old()
    and place < 2
    and was.generation_in(1 - place) == was.generation() < next
    and was.may_be_marked(now, :owner(place), :owner(next))
  claim if applies { now.generation() >= was.generation() }
  claim if applies and now.marker_in(:owner(place)) == :owner(next) { now.generation() == next }
  claim if applies and was.is_sound() { was.is_like(now) and now.is_at_rest() == was.is_at_rest() }

  if not (applies and was.is_sound()) { return }
  an_unseen_write_changes_nothing(was, now, :owner(place))
}

// A Store compares headers. So it's out of date once the generation has gone up or the label has
// gone, even if the disk has been formatted with another block size.
pub proof fn the_header_tells_the_generation(one: Image, other: Image) {
  require one.fits(), other.fits(), one.header() == other.header()
  claim one.generation() == other.generation()
  claim one.marker_in(:label) == other.marker_in(:label)
}

pub proof fn shown_bytes_are_the_header(image: Image, bytes: [u8]) {
  claim if image.fits()
      and bytes.size == image.layout.header_sectors * sector_size
      and image.surface.shows(0, bytes) {
    bytes == image.header()
  }
}
