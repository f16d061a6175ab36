// Draws the times, policies and calls of a random run.

import random { Rng }
import thinfs { Policy, Span, Tags }
import ./helpers { layers_of }
import ./model { ModelFile, ModelStorm, Step }

const century = 36_525 * 24h

// The times of a run are multiples of `tick`, on either side of `middle`. About `storm_percent` of
// its steps record or forget a storm.
pub type Timeline { middle: Moment, tick: Duration, storm_percent: Int }

// Some ticks put many pictures in one second. Some runs reach the first or last moment there is.
pub fn random_timeline(edit rng: Rng) -> Timeline {
  ticks = [1us, 70ms, 999_999us, 1s, 1500ms, 1h, 9 * 24h + 1us, century]
  middles = [0s, -20s, 500_000 * 1h, 200 * century, -200 * century]
  Timeline {
    middle: Moment.epoch() + middles[rng.below(middles.size)],
    tick: ticks[rng.below(ticks.size)],
    storm_percent: [0, 4, 20][rng.below(3)],
  }
}

// Mostly a few ticks, so that no term of a value drowns the others.
fn random_span(edit rng: Rng, tick: Duration, most_ticks: Size) -> Span {
  if rng.below(10) == 0 { century } else { Span(min(rng.below(most_ticks) * tick, century)) }
}

pub fn random_policy(edit rng: Rng, timeline: Timeline) -> Policy {
  if rng.below(10) == 0 { return Policy {} }
  Policy {
    storm_credit: random_span(edit rng, timeline.tick, 30),
    distance_weight: if rng.below(10) == 0 { 0xffff } else { u16(rng.below(5)) },
    max_distance: random_span(edit rng, timeline.tick, 60),
    layer_penalty: random_span(edit rng, timeline.tick, 20),
  }
}

// There are more names than the card has room for, and files have them too.
fn random_storm_step(edit rng: Rng, timeline: Timeline) -> Step {
  name = rng.below(8).zero_pad(if rng.below(20) == 0 { 65 } else { 60 })
  if rng.below(4) == 0 { return :forget_storm(name) }
  start = timeline.middle + (rng.below(80) - 40) * timeline.tick
  end: Moment? = if rng.below(6) == 0 { none } else { start + (rng.below(16) - 1) * timeline.tick }
  rating: u8 = if rng.below(20) == 0 { 255 } else { u8(rng.below(5)) }
  :record_storm(ModelStorm { name, start, end, rating })
}

// Times come in any order and often tie. Names are long, so that many frames span sectors.
pub fn random_step(edit rng: Rng, timeline: Timeline, block_size: Size) -> Step {
  if rng.below(100) < timeline.storm_percent { return random_storm_step(edit rng, timeline) }
  name = rng.below(30).zero_pad(60)
  tags = Tags {
    taken: timeline.middle + (rng.below(80) - 40) * timeline.tick,
    storm: if rng.below(20) == 0 { 255 } else { u8(rng.below(3)) },
    is_pinned: rng.below(10) == 0,
    is_survey: rng.below(5) > 0,
  }

  largest = if rng.below(6) == 0 { 14 * block_size } else { 2 * block_size }
  sizes: List<Size> = List.filled_by(1 + rng.below(5), _ => max(rng.below(largest) - 50, 0))
  file = ModelFile {
    name,
    tags,
    layers_given: sizes.size,
    layers: layers_of(rng.below(9999), sizes),
  }

  match rng.below(17) {
    0..=3 => :write(file)
    4..=6 => :write_what_fits(file)
    7 => :set_pinned(name, tags.storm == 0)
    8 => :set_storm(name, tags.storm)
    9..=13 => :add_layer(name, file.layers[0])
    else => :remove(name)
  }
}
