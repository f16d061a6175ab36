// A storm that was recorded.

// It has no end while it's still going on.
pub data Storm { start: Moment, end: Moment?, rating: u8 } where start <= (end else start)

// Each storm, under its name.
pub type Storms = Map<Text, Storm>

// Storms take no blocks. This many fit in the part of the catalog that files can never fill.
pub fn max_storms(block_count: u32) -> Size { min(block_count / 8, 256) }
