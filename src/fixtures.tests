import random
import xxh
import ../drive { Drive, Geometry }
import ../simulator { Tear }

// With blocks of two sectors, this has three bands of four blocks, and a log of four slots. Some
// blocks cross tracks, and each band has a sector left over.
pub const tiny: Geometry = Geometry {
  unshingled_sectors: 19,
  bands: 4,
  tracks_per_band: 3,
  sectors_per_track: 3,
  overlap: 1,
}

pub const tiny_block_size = 1024

// A prefix of 24 bytes gives a marker its new numbers and its old checksum.
pub const tears: List<Tear> = [:prefix(0), :prefix(24), :prefix(512), :noise]

pub fn random_tear(edit rng: random.Rng) -> Tear {
  if rng.chance(0.3) { :prefix(rng.between(0, 512)) } else { tears[rng.below(tears.size)] }
}

// Returns a shape and a block size. They include logs of one slot, blocks as large as a band, and
// overlaps that are longer than one.
pub fn random_small_disk(edit rng: random.Rng, is_old: Bool) -> (Geometry, Size) {
  bands = rng.between(2, 5)
  tracks_per_band = rng.between(1, 4)
  sectors_per_track = rng.between(1, 3)
  block_sectors = rng.between(1, min(3, tracks_per_band * sectors_per_track))
  unshingled_sectors = (if is_old { 2 } else { 4 }) + bands + block_sectors + rng.below(20)
  overlap = rng.between(1, 4)
  shape = Geometry { unshingled_sectors, bands, tracks_per_band, sectors_per_track, overlap }
  (shape, block_sectors * 512)
}

// Version 0 is a block that was never written. The others differ from each other throughout, so a
// mixture of two is neither.
pub fn tile(version: Int, size: Size = tiny_block_size) -> List<u8> {
  if version == 0 { return List.filled(size, u8(0)) }
  var rng = random.new(version)
  rng.bytes(size)
}

// A block of the standard size.
pub fn filled(byte: u8) -> List<u8> { List.filled(4096, byte) }

// Formats a disk as the program's first version did, sharing no code with the store.
pub fn format_the_old_way(block_size: Size) {
  shape = Drive.geometry()
  (bands, block_sectors) = (shape.bands - 1, block_size / 512)
  zeros = tile(0, shape.band_sectors() / block_sectors * block_size)
  Drive.write(0, tile(0, shape.unshingled_sectors * 512))
  for band in 0..bands {
    Drive.write(shape.unshingled_sectors + (band + 1) * shape.band_sectors(), zeros)
    Drive.write(2 + band, old_marker(4, band))
  }

  Drive.write(0, old_marker(1, block_size))
}

fn old_marker(kind: u64, subject: Size) -> List<u8> {
  var sector = tile(0, 512)
  sector.store_le64(0, kind)
  sector.store_le64(8, u64(subject))
  sector.store_le64(504, xxh.xxh64(sector[..504], 0x7368_696e_676c_6531))
  sector
}

pub fn every_sector() -> List<u8> {
  var bytes = tile(0, Drive.geometry().sectors() * 512)
  Drive.read(0, edit bytes)
  bytes
}
