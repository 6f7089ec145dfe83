import ../drive { quarter_gigabyte }

test "the standard disk holds 239 MiB of blocks, and is used to its last sector" {
  layout = Layout(quarter_gigabyte, 4096)
  expect (layout.blocks(), layout.bands, layout.slots) == (61_184, 239, 3613)
  expect layout.slot_start(0) == 243 and layout.slot_marker_sector(3612) == 32_759
  expect layout.home_of(0) == 32_768 + 2048
  expect layout.home_of(61_183) == 524_288 - 8
}

test "an old disk has no owner markers, so its log starts sooner" {
  layout = Layout(quarter_gigabyte, 4096, is_old: true)
  expect (layout.blocks(), layout.bands, layout.slots) == (61_184, 239, 3614)
  expect layout.slot_start(0) == 241 and layout.slot_marker_sector(3613) == 32_766

  smallest = Geometry { ..quarter_gigabyte, unshingled_sectors: 5, bands: 2 }
  expect Layout(smallest, 512, is_old: true).slots == 1
}

test "a block is whole sectors, and no larger than a band" {
  size = each(Int.min_value(), -512, 0, 511, 513, (1 << 20) + 512, Int.max_value())
  expect Layout(quarter_gigabyte, size) fails :bad_block_size
  expect Layout(quarter_gigabyte, 1 << 20).blocks_per_band == 1
  expect Layout(quarter_gigabyte, 1536).blocks_per_band == 682
}

test "the smallest disk has one spare band, one band of blocks and one slot" {
  smallest = Geometry { ..quarter_gigabyte, unshingled_sectors: 7, bands: 2 }
  expect Layout(smallest, 512).slots == 1
  expect Layout(Geometry { ..smallest, bands: 1 }, 512) fails :too_few_bands
  expect Layout(Geometry { ..smallest, unshingled_sectors: each(0..7) }, 512) fails :no_room_for_log
}

test "whatever the geometry, the last block is on the disk" (shape: Geometry, sectors: u8) {
  layout = Layout(shape, Int(sectors) * sector_size) catch _ { return }
  expect shape.holds(layout.home_of(layout.blocks() - 1), layout.block_size())
}
