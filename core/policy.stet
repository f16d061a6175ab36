// What a layer is worth. Everything is counted in seconds of age:
//
//     value = storm * storm_credit + distance * distance_weight - layer * layer_penalty - age
//
// The storm is the higher of the file's own tag and the rating that recorded storms give it.
//
// The distance is the time to the nearest fully detailed survey. For such a survey itself, it's the
// gap that its loss would leave between the ones on either side. Its nearest neighbor wouldn't do:
// the oldest of an even series is always close to the next, so they would all go, one by one.
//
// Every file ages at the same rate, so the order of two layers never depends on today's date. The
// code leaves it out, and adds the time that a file was taken in place of subtracting its age. So a
// volume needs no clock, and time passing never forces it to sort anything again.

import ./file { Tags }

const day = 24h

// The limit of a century keeps values far inside an Int.
pub type Span = Duration where 0s <= it <= 36_525 * day

pub data Policy {
  // Each point of storm importance makes a file count as this much younger.
  storm_credit: Span = 14 * day,

  // Each hour of distance makes a file count as this many hours younger. So the gaps between full
  // surveys grow steadily with age, and a higher weight keeps them shorter.
  distance_weight: u16 = 10,

  // Any further than this earns no more. It's also the distance if there's no survey to measure to.
  max_distance: Span = 365 * day,

  // Each layer counts as this much older than the one before it, so fine detail goes first.
  layer_penalty: Span = 7 * day,
}

// A layer's value before its distance is counted. The essential layer is number 0.
pub fn Policy.base_value(self, tags: Tags, layer: Size) -> Int {
  tags.taken.seconds() + tags.storm * @storm_credit.seconds() - layer * @layer_penalty.seconds()
}

// The most that distance can add to a value.
pub fn Policy.max_distance_credit(self) -> Int { @distance_weight * @max_distance.seconds() }

// Under any policy, being newer, stormier or coarser never counts against a layer.
pub proof fn better_is_worth_more(policy: Policy, a: Tags, a_layer: u32, b: Tags, b_layer: u32) {
  require a.taken >= b.taken, a.storm >= b.storm, a_layer <= b_layer
  claim policy.base_value(a, a_layer) >= policy.base_value(b, b_layer)
}
