// A camera that carries on when its card fails.

import thinfs { Tags, Volume }
import thinfs/card { Card }
import ./helpers { on_day, picture }

pub type Call = write | write_what_fits

fn Call.make(self, edit volume: Volume, name: Str, layers: [List<u8>], tags: Tags) {
  match self {
    :write => _ = volume.write(name, layers, tags)
    :write_what_fits => _ = volume.write_what_fits(name, layers, tags)
  }
}

// After `card_failed`, it mounts, and writes the file once more if it isn't there. Returns whether
// it had to mount.
pub fn store(
  edit volume: Volume,
  name: Str,
  layers: [List<u8>],
  tags: Tags,
  call: Call = :write,
) -> ignorable Bool uses Card {
  call.make(edit volume, name, layers, tags) catch :card_failed {
    volume = Volume.mount()
    if volume.info(name) is none { call.make(edit volume, name, layers, tags) }
    return true
  }

  false
}

// Takes a picture on each of `count` days, and returns how many calls failed.
pub fn record(edit volume: Volume, count: Size, call: Call = :write) -> ignorable Int uses Card {
  var failures = 0
  for day in 0..count {
    failures += Int(store(edit volume, "p{day}", picture(day), on_day(day), call))
  }

  failures
}

// Expects the first `count` pictures, and that what's left of each reads back.
pub fn expect_pictures(volume: Volume, count: Size) uses Card {
  for day in 0..count {
    layers = volume.read("p{day}")
    expect layers == picture(day)[..layers.size]
  }
}
