// For proofs: files lined up in order of time, and the lowest value among them, found one by one.

import ./file { File, FileId }
import ./policy { Policy }

// What the ranking knows of a file. Its times are in seconds, multiplied by the distance weight.
pub spec data Place {
  taken: Moment,
  id: FileId,
  time: Int,
  is_full_survey: Bool,

  // The value of its finest layer before distance is counted, if that layer may go.
  base: Int?,
  max_credit: Int,
}

pub spec fn place_of(id: FileId, file: File, policy: Policy) -> Place {
  base = file.tags.taken.seconds()
    + file.tags.storm * policy.storm_credit.seconds()
    - (file.layers.size - 1) * policy.layer_penalty.seconds()

  Place {
    taken: file.tags.taken,
    id,
    time: policy.distance_weight * file.tags.taken.seconds(),
    is_full_survey: file.is_full_survey(),
    base: if file.can_shed() { base } else { none },
    max_credit: policy.distance_weight * policy.max_distance.seconds(),
  }
}

pub spec data Score { value: Int, id: FileId }

pub spec fn Score.is_at_most(self, other: Score) -> Bool {
  @value < other.value or (@value == other.value and @id <= other.id)
}

pub spec fn least(a: Score?, b: Score?) -> Score? {
  x = a else return b
  y = b else return a
  if x.is_at_most(y) { x } else { y }
}

// The place's score, given the times of the nearest full surveys before and after it.
pub spec fn Place.score(self, earlier: Int?, later: Int?) -> Score? {
  base = try @base
  var credit = @max_credit
  if @is_full_survey {
    if earlier is some(p) and later is some(q) { credit = min(credit, q - p) }
  } else {
    if earlier is some(p) { credit = min(credit, @time - p) }
    if later is some(q) { credit = min(credit, q - @time) }
  }

  Score { value: base + credit, id: @id }
}

pub spec fn Place.survey(self) -> Int? {
  if @is_full_survey { @time } else { none }
}

pub spec fn first_survey(places: [Place]) -> Int? {
  if places.is_empty() { none } else { places[0].survey() else first_survey(places[1..]) }
}

pub spec fn last_survey(places: [Place]) -> Int? {
  if places.is_empty() { none } else { last_survey(places[1..]) else places[0].survey() }
}

// The least score, given the times of the nearest full surveys before and after all these places.
pub spec fn least_score(places: [Place], earlier: Int?, later: Int?) -> Score? {
  first = places.first() else return none
  least(
    first.score(earlier, first_survey(places[1..]) else later),
    least_score(places[1..], first.survey() else earlier, later),
  )
}

pub proof fn surveys_join(a: [Place], b: [Place]) {
  claim first_survey(a + b) == (first_survey(a) else first_survey(b))
  claim last_survey(a + b) == (last_survey(b) else last_survey(a))

  if not a.is_empty() {
    prove (a + b)[1..] == a[1..] + b
    surveys_join(a[1..], b)
  }
}

pub proof fn scores_join(a: [Place], b: [Place], earlier: Int?, later: Int?) {
  claim least_score(a + b, earlier, later) == least(
    least_score(a, earlier, first_survey(b) else later),
    least_score(b, last_survey(a) else earlier, later),
  )

  if not a.is_empty() {
    prove (a + b)[1..] == a[1..] + b
    surveys_join(a[1..], b)
    scores_join(a[1..], b, a[0].survey() else earlier, later)
  }
}

pub spec fn Place.key(self) -> (Moment, FileId) { (@taken, @id) }

pub spec fn is_in_order(places: [Place]) -> Bool {
  every j in 0..places.size {
    every i in 0..j { places[i].key() < places[j].key() }
  }
}

pub spec fn before(places: [Place], key: (Moment, FileId)) -> [Place] {
  places.filter(place => place.key() < key)
}

pub spec fn after(places: [Place], key: (Moment, FileId)) -> [Place] {
  places.filter(place => place.key() > key)
}

// Where a key falls, in a lineup that's split around one place.
pub proof fn splits(left: [Place], middle: Place, right: [Place], key: (Moment, FileId)) {
  require is_in_order(left + [middle] + right)

  spec all = left + [middle] + right
  claim is_in_order(left) and is_in_order(right)
  claim if key < middle.key() {
    before(all, key) == before(left, key) and after(all, key) == after(left, key) + [middle] + right
  }

  claim if key > middle.key() {
    before(all, key) == left + [middle] + before(right, key)
      and after(all, key) == after(right, key)
  }

  claim if key == middle.key() { before(all, key) == left and after(all, key) == right }

  prove all[left.size] == middle
  prove every i in 0..left.size { all[i] == left[i] }
  prove every i in 0..right.size { all[left.size + 1 + i] == right[i] }
  prove every place in left { place.key() < middle.key() }
  prove every place in right { place.key() > middle.key() }
}

pub proof fn filter_keeps_order(places: [Place], keep: fn(Place) -> Bool) {
  require is_in_order(places)
  claim is_in_order(places.filter(keep))

  if places.last() is some(last) { filter_keeps_order(places[..places.size - 1], keep) }
}

// Putting at most one place where its key belongs keeps a lineup in order.
pub proof fn stays_in_order(places: [Place], key: (Moment, FileId), added: [Place]) {
  require is_in_order(places), added.size <= 1, every place in added { place.key() == key }
  claim is_in_order(before(places, key) + added + after(places, key))

  filter_keeps_order(places, place => place.key() < key)
  filter_keeps_order(places, place => place.key() > key)
}
