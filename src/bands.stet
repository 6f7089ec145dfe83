// Rewrites a band so that the job can be finished after a power cut. There are five steps:
//
//  1. Erase the spare's marker, so that it never names a band that the spare no longer holds.
//  2. Write the merged band to the spare.
//  3. Write the spare's marker. Until it lands, nothing that matters has changed.
//  4. Write the band, from its first sector to its last.
//  5. Write the band's marker, which retires its updates in the log, and frees the spare.
//
// A rewrite is unfinished if the spare's marker is ahead of the band's. Steps 4 and 5 change
// nothing that they depend on, so they can be started again any number of times. That happens to a
// finished rewrite too, if its band's marker is lost, and step 1 is what makes it safe.

import ../drive { Drive, PowerLost, sector_size }
import ./disk { Disk }
import ./image { Image }
import ./layout { Layout }
import ./marker { Corrupt, Sequence }

// Fills every band with zeros, and leaves no rewrite unfinished.
pub fn format(edit disk: Disk, layout: Layout) {
  spec was = Image.of(old disk, layout)
  claim if disk.is_faithful { (old disk).is_faithful }
  claim if succeeds and disk.is_faithful and was.fits() { Image.of(disk, layout).has_blank_bands() }
  claim if disk.is_faithful and was.fits() { was.has_same_owner(Image.of(disk, layout)) }

  proof image.marking(disk, layout, :spare_marker, none)
  disk.write_marker(layout.spare_marker_sector(), none)
  zeros = List.filled(layout.band_size(), u8(0))
  prove zeros == repeated_byte(0, layout.sectors_of(:spare) * sector_size)
  for band in 0..layout.bands {
    spec now = Image.of(disk, layout)

    invariant if disk.is_faithful { (old disk).is_faithful }
    invariant if disk.is_faithful and was.fits() {
      now.is_blank_up_to(band) and was.has_same_owner(now)
    }

    spec before = Image.of(disk, layout)
    overwrite(edit disk, layout, band, 0, zeros)
    proof image.blanking_a_band(before, Image.of(disk, layout), band, zeros)
  }
}

// Replaces a band with `contents`, which has all of its updates up to the one numbered `through`.
pub fn rewrite(edit disk: Disk, layout: Layout, band: Size, through: Sequence, contents: [u8]) {
  require contents.size == layout.band_size()

  // No tile changes, wherever the power is cut.
  spec was = Image.of(old disk, layout)
  claim if disk.is_faithful and was.may_rewrite(band, through, contents) and was.has_no_tear() {
    now = Image.of(disk, layout)
    now.is_sound()
      and was.has_same_tiles(now)
      and was.has_same_owner(now)
      and was.keeps_other_bands(now, band)
      and (fails or (was.merges(now, band, through) and now.is_at_rest() and now.has_no_tear()))
  }

  claim if disk.is_faithful { (old disk).is_faithful }

  // The five steps come in order, and none follows one that failed.
  claim before Drive.write(first, bytes) {
    not (Drive.write failed _) and match Drive.write.calls.size {
      0 => first == layout.spare_marker_sector()
      1 => first == layout.spare_start
        and bytes == contents
        and Disk.write_marker(_, layout.spare_marker_sector(), none) returned _
      2 => first == layout.spare_marker_sector()
      3 => first == layout.band_start(band) and bytes == contents
      4 => first == layout.band_marker_sector(band)
      else => false
    }
  }

  claim before overwrite(_, _, _, _, _) {
    Disk.write_marker(_, layout.spare_marker_sector(), :saved(band, through)) returned _
  }

  claim if succeeds { Drive.write.calls.size == 5 and not (Drive.write failed _) }

  proof image.marking(disk, layout, :spare_marker, none)
  proof image.erasing_the_spare_marker_is_safe(disk, layout, band, through, contents)
  disk.write_marker(layout.spare_marker_sector(), none)

  proof image.writing(disk, layout, :spare, contents)
  proof image.filling_the_spare_is_safe(disk, layout, band, through, contents)
  disk.write(layout.spare_start, contents)

  proof image.marking(disk, layout, :spare_marker, :saved(band, through))
  proof image.marking_the_spare_is_safe(disk, layout, band, through)
  disk.write_marker(layout.spare_marker_sector(), :saved(band, through))
  overwrite(edit disk, layout, band, through, contents)
}

// Finishes the rewrite that a power cut interrupted, if there is one. Call `undo_revision`
// first, since an unfinished revision has the spare's marker.
pub fn recover(edit disk: Disk, layout: Layout) {
  // No tile changes, wherever the power is cut again.
  spec was = Image.of(old disk, layout)
  claim if disk.is_faithful and was.is_sound() and was.revising_after() is none {
    now = Image.of(disk, layout)
    was.is_like(now)
      and was.has_same_owner(now)
      and not (fails Corrupt)
      and ((fails and not was.is_at_rest()) or now.is_at_rest())
  }

  claim if disk.is_faithful { (old disk).is_faithful }
  claim (fails PowerLost) == (Drive.read failed _ or Drive.write failed _)

  // Nothing is written unless a rewrite was unfinished.
  claim if succeeds and disk.is_faithful and was.is_sound() and was.is_at_rest() {
    Drive.write never called
  }

  // The spare is only copied to the band that its marker names, and that band's marker comes last.
  claim never uses Drive.write except [copy_spare_to, Disk.write_marker]
  claim before copy_spare_to(_, _, band) {
    Disk.write_marker never called
      and Disk.read_marker(_, layout.spare_marker_sector()) returned some(:saved(band, _))
  }

  claim before Disk.write_marker(_, sector, written) {
    written is some(:merged(band, through))
      and sector == layout.band_marker_sector(band)
      and Disk.read_marker(_, layout.spare_marker_sector()) returned some(:saved(band, through))
      and copy_spare_to(_, layout, band) returned _
  }

  proof image.a_marker_is_in_its_area(was, :spare_marker)

  // On a sound disk, neither of the failures below can happen.
  proof image.the_spare_names_a_band(was)
  found = disk.read_marker(layout.spare_marker_sector()) else return
  :saved(band, through) = found else fail Corrupt { sector: layout.spare_marker_sector() }
  if band >= layout.bands { fail Corrupt { sector: layout.spare_marker_sector() } }

  proof image.a_marker_is_in_its_area(was, :band_marker(band))

  if disk.read_marker(layout.band_marker_sector(band)) == :merged(band, through) { return }

  copy_spare_to(edit disk, layout, band)
  proof image.marking(disk, layout, :band_marker(band), :merged(band, through))
  proof image.marking_the_band_is_safe(disk, layout, band, through)
  disk.write_marker(layout.band_marker_sector(band), :merged(band, through))
}

// Recovery copies this much at a time, so that opening a disk needn't take room for a whole band.
// Each write ruins the overlapped tracks anew, so a smaller piece would ruin more than it mends.
fn piece_size_for(layout: Layout) -> Size { max(128, layout.overlap_sectors) * sector_size }

fn copy_spare_to(edit disk: Disk, layout: Layout, band: Size) {
  spec piece_size = piece_size_for(layout)
  spec was = Image.of(old disk, layout)
  spec through = was.merged_through(band)
  claim if disk.is_faithful { (old disk).is_faithful }
  claim if disk.is_faithful and was.is_rewriting(band, through) {
    now = Image.of(disk, layout)
    was.is_like(now)
      and was.has_same_owner(now)
      and now.is_rewriting(band, through)
      and (fails or now.bytes_in(:band(band)) == now.bytes_in(:spare))
  }

  // Each write is the next piece of the band, and is what was just read from that piece of the
  // spare. None follows one that failed, and none is left out.
  claim before Drive.write(first, bytes) {
    done = Drive.write.calls.size * piece_size
    not (Drive.write failed _)
      and first == layout.band_start(band) + done / sector_size
      and bytes.size == min(piece_size, layout.band_size() - done)
      and last Drive.read(from, piece) returned _
      and from == layout.spare_start + done / sector_size
      and piece == bytes
  }

  claim if succeeds {
    Drive.write.calls.size * piece_size >= layout.band_size() and not (Drive.write failed _)
  }

  claim fails == (Drive.read failed _ or Drive.write failed _)

  step = piece_size_for(layout)
  var buffer = List.filled(min(step, layout.band_size()), u8(0))
  for done in 0..layout.band_size() by step {
    invariant Drive.write.calls.size * piece_size == done
    invariant not (Drive.read failed _ or Drive.write failed _)
    invariant if disk.is_faithful { (old disk).is_faithful }
    invariant if disk.is_faithful and was.is_rewriting(band, through) {
      now = Image.of(disk, layout)
      was.is_like(now)
        and was.has_same_owner(now)
        and now.is_rewriting(band, through)
        and now.has_copied(band, min(done, layout.band_size()) / sector_size)
    }

    edit piece = buffer[..min(step, layout.band_size() - done)]
    disk.read(layout.spare_start + done / sector_size, edit piece)
    proof image.copying_a_piece(disk, layout, band, done / sector_size, piece)
    proof image.filling_the_band_is_safe(disk, layout, band, through)
    disk.write(layout.band_start(band) + done / sector_size, piece)
  }

  proof image.a_whole_copy_is_the_spare(Image.of(disk, layout), band)
}

// Returns a sequence number for each band, up to which it holds all of its updates. Call `recover`
// first, which mends the one band marker that a power cut may have torn.
pub fn each_merged_through(edit disk: Disk, layout: Layout) -> List<Sequence> {
  spec was = Image.of(old disk, layout)
  spec applies = was.is_sound() and was.is_at_rest()
  claim if succeeds { result.size == layout.bands }
  claim if applies and disk.is_faithful {
    not (fails Corrupt)
      and if succeeds {
        every band, through in result { through == was.merged_through(band) }
      }
  }

  claim identical(disk.now, (old disk).now)
  claim if disk.is_faithful { (old disk).is_faithful }

  var found = List<Sequence>()
  for band in 0..layout.bands {
    invariant found.size == band and identical(disk.now, (old disk).now)
    invariant if disk.is_faithful { (old disk).is_faithful }
    invariant if applies and disk.is_faithful {
      every done, through in found { through == was.merged_through(done) }
    }

    proof image.a_marker_is_in_its_area(was, :band_marker(band))
    proof image.a_band_at_rest_has_its_marker(was, band)
    found.push(merged_through(edit disk, layout, band))
  }

  found
}

fn merged_through(edit disk: Disk, layout: Layout, band: Size) -> Sequence {
  sector = layout.band_marker_sector(band)
  match disk.read_marker(sector) {
    some(:merged(named, through)) if named == band => through
    else => fail Corrupt { sector }
  }
}

fn overwrite(edit disk: Disk, layout: Layout, band: Size, through: Sequence, contents: [u8]) {
  spec was = Image.of(old disk, layout)
  claim if disk.is_faithful { (old disk).is_faithful }
  claim if disk.is_faithful
      and was.is_rewriting(band, through)
      and was.bytes_in(:spare) == contents
      and contents.size == layout.sectors_of(:spare) * sector_size {
    now = Image.of(disk, layout)
    was.is_like(now)
      and now.marker_in(:spare_marker) == was.marker_in(:spare_marker)
      and now.has_no_tear() == was.has_no_tear()
      and (fails or now.is_at_rest())
  }

  claim if disk.is_faithful
      and was.fits()
      and band < layout.bands
      and contents.size == layout.sectors_of(:spare) * sector_size {
    now = Image.of(disk, layout)
    was.has_same_owner(now) and (fails or was.overwrites(now, band, through, contents))
  }

  proof image.writing(disk, layout, :band(band), contents)
  proof image.filling_the_band_is_safe(disk, layout, band, through)
  disk.write(layout.band_start(band), contents)

  proof image.marking(disk, layout, :band_marker(band), :merged(band, through))
  proof image.marking_the_band_is_safe(disk, layout, band, through)
  disk.write_marker(layout.band_marker_sector(band), :merged(band, through))
}
