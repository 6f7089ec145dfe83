// What the store needs from a shingled disk, and what it may assume of one.

pub module

pub const sector_size = 512

// The disk's size in bytes has to fit in a Size.
internal const max_sectors = (1 << 56) / sector_size

pub type Count = Size where it >= 1

// A disk begins with an unshingled region, whose sectors can be written in any order. The bands
// follow. Writing anywhere on a band's track ruins the next `overlap` tracks of that band.
pub data Geometry {
  unshingled_sectors: Size,
  bands: Count,
  tracks_per_band: Count,
  sectors_per_track: Count,
  overlap: Count,
} where bands <= (max_sectors - unshingled_sectors) / tracks_per_band / sectors_per_track

// 256 MiB in all: 16 MiB that are unshingled, and 240 bands of 1 MiB.
pub const quarter_gigabyte: Geometry = Geometry {
  unshingled_sectors: 32_768,
  bands: 240,
  tracks_per_band: 16,
  sectors_per_track: 128,
  overlap: 2,
}

pub fn Geometry.band_sectors(self) -> Count { @tracks_per_band * @sectors_per_track }

pub fn Geometry.sectors(self) -> Count { @unshingled_sectors + @bands * @band_sectors() }

// Whether `size` bytes from the sector `first` are whole sectors, and are all on the disk.
pub fn Geometry.holds(self, first: Size, size: Size) -> Bool {
  size % sector_size == 0 and first + size / sector_size <= @sectors()
}

// The disk's size in bytes.
internal spec fn Geometry.size(self) -> Int {
  (@unshingled_sectors + @bands * (@tracks_per_band * @sectors_per_track)) * sector_size
}

// A write that stops before the sector `end` may ruin the rest of its band, but no sector from this
// one on.
internal spec fn Geometry.end_of_harm(self, end: Int) -> Int {
  if end <= @unshingled_sectors { return end }
  band_sectors = @tracks_per_band * @sectors_per_track
  @unshingled_sectors + ((end - 1 - @unshingled_sectors) / band_sectors + 1) * band_sectors
}

// Whether a write, finished or not, left alone every byte that it had to.
internal spec fn Geometry.spares_the_rest(
  self,
  was: [u8],
  now: [u8],
  first: Int,
  size: Int,
) -> Bool {
  harm_end = @end_of_harm(first + size / sector_size) * sector_size
  now.size == was.size
    and every at in 0..was.size { first * sector_size <= at < harm_end or now[at] == was[at] }
}

pub data PowerLost {}

PowerLost is Shown {
  fn text(self) -> Text { "the disk has lost power" }
}

// Each transfer is of whole sectors, starting with the one numbered `first`. The caller must keep
// it on the disk, as `Geometry.holds` tests.
pub port Drive {
  geometry() readonly -> Geometry
  read(first: Size, edit bytes: [u8]) readonly fails PowerLost

  // Writes sectors in order, and they're durable when it returns. If it fails, the sector that it
  // had reached may be left as noise, or as any mixture of its old and new bytes.
  write(first: Size, bytes: [u8]) keeps fails PowerLost
}
