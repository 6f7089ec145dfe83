import random
import ../drive { Geometry }
import ../simulator { Tear }

// With blocks of two sectors, this has three bands of four blocks, and a log of four slots. Some
// blocks cross tracks, and each band has a sector left over.
pub const tiny: Geometry = Geometry {
  unshingled_sectors: 17,
  bands: 4,
  tracks_per_band: 3,
  sectors_per_track: 3,
  overlap: 1,
}

pub const tiny_block_size = 1024

// A prefix of 24 bytes gives a marker its new numbers and its old checksum.
pub const tears: List<Tear> = [:prefix(0), :prefix(24), :prefix(512), :noise]

// Version 0 is a block that was never written. The others differ from each other throughout, so a
// mixture of two is neither.
pub fn tile(version: Int, size: Size = tiny_block_size) -> List<u8> {
  if version == 0 { return List.filled(size, u8(0)) }
  var rng = random.new(version)
  rng.bytes(size)
}
