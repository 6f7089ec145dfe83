// Why a marker reads as what's on the disk, and why no cut in a wipe makes one.

part of disk

proof fn shown_bytes_are_decoded(surface: Surface, sector: Int, bytes: [u8; sector_size]) {
  claim if surface.has_room(sector, sector_size) and surface.shows(sector, bytes) {
    surface.marker_at(sector) == decode(bytes) and surface.is_blank(sector) == (bytes == blank)
  }
}

proof fn clearing_the_kind_makes_no_marker(
  was: Surface,
  now: Surface,
  sector: Int,
  torn: [u8; sector_size],
  cleared: [u8; sector_size],
) {
  spec applies = was.has_room(sector, sector_size)
    and was.shows(sector, torn)
    and decode(torn) is none
    and was.may_be_mixed(now, sector, cleared)
    and every at, byte in cleared {
      byte == if at == kind_at { 0 } else { torn[at] }
    }

  claim if applies { now.marker_at(sector) is none }

  if not applies or now.marker_at(sector) is none { return }
  start = sector * sector_size

  // A marker's kind isn't 0, so it would have the old one.
  a_marker_has_a_kind(now.bytes[start..start + sector_size])

  // Every other byte is the same either way.
  prove now.bytes[start..start + sector_size] == torn
}

proof fn erasing_the_rest_makes_no_marker(
  was: Surface,
  now: Surface,
  sector: Int,
  cleared: [u8; sector_size],
) {
  spec applies = was.has_room(sector, sector_size)
    and was.shows(sector, cleared)
    and cleared[kind_at] == 0
    and was.may_be_mixed(now, sector, blank)
  claim if applies { now.marker_at(sector) is none }
}
