// A storm that was recorded, and what storms do for a file.

// It has no end while it's still going on.
pub data Storm { start: Moment, end: Moment?, rating: u8 } where start <= (end else start)

pub fn Storm.covers(self, taken: Moment) -> Bool { @start <= taken <= (@end else taken) }

// Each storm, under its name.
pub type Storms = Map<Text, Storm>

// Storms take no blocks. This many fit in the part of the catalog that files can never fill.
pub fn max_storms(block_count: u32) -> Size { min(block_count / 8, 256) }

pub data Standing {
  // The highest rating of the storms that the file was taken in, or whose pair it's in.
  rating: u8 = 0,
  is_paired: Bool = false,
}
