// A storm that was recorded.

// It has no end while it's still going on.
pub data Storm { start: Moment, end: Moment?, rating: u8 } where start <= (end else start)

// Each storm, under its name.
pub type Storms = Map<Text, Storm>
