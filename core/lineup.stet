// For proofs: files lined up in order of time, and the lowest value among them, found one by one.

import ./file { File, FileId }
import ./policy { Policy }
import ./storm { Standing, Storms }
import ./value { Files, Side, goes_first, is_eligible, is_paired, storms_rating, time_to_survey }

// What the ranking knows of a file. Its times are in seconds, multiplied by the distance weight.
pub spec data Place {
  taken: Moment,
  id: FileId,
  time: Int,
  is_full_survey: Bool,
  is_paired: Bool,

  // The value of its finest layer before distance is counted, if that layer may go.
  base: Int?,
  max_credit: Int,
}

pub spec fn place_of(id: FileId, file: File, standing: Standing, policy: Policy) -> Place {
  base = file.tags.taken.seconds()
    + max(file.tags.storm, standing.rating) * policy.storm_credit.seconds()
    - (file.layers.size - 1) * policy.layer_penalty.seconds()

  Place {
    taken: file.tags.taken,
    id,
    time: policy.distance_weight * file.tags.taken.seconds(),
    is_full_survey: file.is_full_survey(),
    is_paired: standing.is_paired,
    base: if file.can_shed() { base } else { none },
    max_credit: policy.distance_weight * policy.max_distance.seconds(),
  }
}

pub spec data Score { is_paired: Bool, value: Int, id: FileId }

pub spec fn Score.is_at_most(self, other: Score) -> Bool {
  if @is_paired != other.is_paired { return other.is_paired }
  @value < other.value or (@value == other.value and @id <= other.id)
}

pub spec fn least(a: Score?, b: Score?) -> Score? {
  x = a else return b
  y = b else return a
  if x.is_at_most(y) { x } else { y }
}

pub spec fn Score.is_under(self, other: Score?) -> Bool { @is_at_most(other else self) }

// Bounds spare the prover from comparing each of many scores with all the others.
pub proof fn is_least_by_its_bounds(found: Score?, a: Score?, b: Score?) {
  require every bound: Score {
    bound.is_under(found) == (bound.is_under(a) and bound.is_under(b))
  }

  claim found == least(a, b)

  has_own_bounds(found, least(a, b))
  has_own_bounds(least(a, b), found)
}

// A score is its own highest bound.
proof fn has_own_bounds(a: Score?, b: Score?) {
  require every bound: Score { bound.is_under(a) == bound.is_under(b) }
  claim if a is some(x) { b is some(y) and x.is_at_most(y) }

  if a is some(x) {
    higher = Score { ..x, value: x.value + 1 }
    prove x.is_under(b) and not higher.is_under(b)
  }
}

// The place's score, given the times of the nearest full surveys before and after it.
pub spec fn Place.score(self, earlier: Int?, later: Int?) -> Score? {
  base = try @base
  var credit = @max_credit
  if @is_full_survey {
    if earlier is some(p) and later is some(q) { credit = min(credit, q - p) }
  } else {
    if earlier is some(p) { credit = min(credit, @time - p) }
    if later is some(q) { credit = min(credit, q - @time) }
  }

  Score { is_paired: @is_paired, value: base + credit, id: @id }
}

pub spec fn Place.survey(self) -> Int? {
  if @is_full_survey { @time } else { none }
}

pub spec fn first_survey(places: [Place]) -> Int? {
  if places.is_empty() { none } else { places[0].survey() else first_survey(places[1..]) }
}

pub spec fn last_survey(places: [Place]) -> Int? {
  if places.is_empty() { none } else { last_survey(places[1..]) else places[0].survey() }
}

// The least score, given the times of the nearest full surveys before and after all these places.
pub spec fn least_score(places: [Place], earlier: Int?, later: Int?) -> Score? {
  first = places.first() else return none
  least(
    first.score(earlier, first_survey(places[1..]) else later),
    least_score(places[1..], first.survey() else earlier, later),
  )
}

pub proof fn surveys_join(a: [Place], b: [Place]) {
  claim first_survey(a + b) == (first_survey(a) else first_survey(b))
  claim last_survey(a + b) == (last_survey(b) else last_survey(a))

  if not a.is_empty() { surveys_join(a[1..], b) }
}

pub proof fn scores_join(a: [Place], b: [Place], earlier: Int?, later: Int?) {
  claim least_score(a + b, earlier, later) == least(
    least_score(a, earlier, first_survey(b) else later),
    least_score(b, last_survey(a) else earlier, later),
  )

  if not a.is_empty() {
    surveys_join(a[1..], b)
    scores_join(a[1..], b, a[0].survey() else earlier, later)
  }
}

pub spec fn Place.key(self) -> (Moment, FileId) { (@taken, @id) }

pub spec fn is_in_order(places: [Place]) -> Bool {
  every j in 0..places.size {
    every i in 0..j { places[i].key() < places[j].key() }
  }
}

pub spec fn before(places: [Place], key: (Moment, FileId)) -> [Place] {
  places.filter(place => place.key() < key)
}

pub spec fn after(places: [Place], key: (Moment, FileId)) -> [Place] {
  places.filter(place => place.key() > key)
}

// Where a key falls, in a lineup that's split around one place.
pub proof fn splits(left: [Place], middle: Place, right: [Place], key: (Moment, FileId)) {
  require is_in_order(left + [middle] + right)

  spec all = left + [middle] + right
  claim is_in_order(left) and is_in_order(right)
  claim if key < middle.key() {
    before(all, key) == before(left, key) and after(all, key) == after(left, key) + [middle] + right
  }

  claim if key > middle.key() {
    before(all, key) == left + [middle] + before(right, key)
      and after(all, key) == after(right, key)
  }

  claim if key == middle.key() { before(all, key) == left and after(all, key) == right }

  sides_are_in_order(left, middle, right)
}

proof fn sides_are_in_order(left: [Place], middle: Place, right: [Place]) {
  require is_in_order(left + [middle] + right)
  claim is_in_order(left) and is_in_order(right)
  claim every place in left { place.key() < middle.key() }
  claim every place in right { place.key() > middle.key() }
}

pub proof fn filter_keeps_order(places: [Place], keep: fn(Place) -> Bool) {
  require is_in_order(places)
  claim is_in_order(places.filter(keep))

  if places.last() is some(last) { filter_keeps_order(places[..places.size - 1], keep) }
}

// Putting at most one place where its key belongs keeps a lineup in order.
pub proof fn stays_in_order(places: [Place], key: (Moment, FileId), added: [Place]) {
  require is_in_order(places), added.size <= 1, every place in added { place.key() == key }
  claim is_in_order(before(places, key) + added + after(places, key))

  // The earlier half is in order, since it only leaves places out.
  filter_keeps_order(places, place => place.key() < key)

  // The later half is in order for the same reason.
  filter_keeps_order(places, place => place.key() > key)
}

// ## The least score is the lowest value

// The standing that each file was last given.
pub spec data Standings { given: SpecMap<FileId, Standing> }

pub spec fn Standings.get(self, id: FileId) -> Standing { @given.get(id) else Standing {} }

pub spec fn Standings.differ_only_in(self, id: FileId, was: Standings) -> Bool {
  every other: FileId { other == id or @get(other) == was.get(other) }
}

// Whether the storms give the file this standing.
pub spec fn is_due(
  standing: Standing,
  files: Files,
  storms: Storms,
  id: FileId,
  file: File,
) -> Bool {
  standing.is_paired == is_paired(files, storms, id, file)
    and standing.rating == storms_rating(files, storms, id, file)
}

// Whether each file that matters has its due, apart from those that are `stale`.
pub spec fn Standings.are_due(self, files: Files, storms: Storms, stale: [FileId]) -> Bool {
  opaque

  every id, file in files {
    if matters(file) and not stale.has(id) { is_due(@get(id), files, storms, id, file) }
  }
}

// Whether these are the places of just the files that can shed or are full surveys.
pub spec fn lines_up(places: [Place], files: Files, standings: Standings, policy: Policy) -> Bool {
  (every place in places {
    files.get(place.id) is some(file)
      and matters(file)
      and place == place_of(place.id, file, standings.get(place.id), policy)
  })
    and every id, file in files {
      if matters(file) { places.has(place_of(id, file, standings.get(id), policy)) }
    }
}

pub spec fn matters(file: File) -> Bool { file.can_shed() or file.is_full_survey() }

pub proof fn least_score_goes_first(
  places: [Place],
  files: Files,
  storms: Storms,
  standings: Standings,
  policy: Policy,
) {
  require is_in_order(places), lines_up(places, files, standings, policy)
  require standings.are_due(files, storms, [])
  claim if least_score(places, none, none) is some(lowest) {
    goes_first(files, storms, lowest.id, policy)
  } else {
    every _, file in files { not is_eligible(file) }
  }

  least_from(places, 0)
  prove every at in 0..places.size {
    score_at(places, at) == true_score(files, storms, places[at].id, policy)
  } by {
    score_is_value(places, at, files, storms, standings, policy)
  }
}

spec fn true_score(files: Files, storms: Storms, id: FileId, policy: Policy) -> Score? {
  file = try files.get(id)
  if not is_eligible(file) { return none }
  Score {
    is_paired: is_paired(files, storms, id, file),
    value: value.value(files, storms, id, file, policy),
    id,
  }
}

spec fn score_at(places: [Place], at: Int) -> Score? {
  opaque

  require 0 <= at < places.size

  places[at].score(last_survey(places[..at]), first_survey(places[at + 1..]))
}

proof fn least_from(places: [Place], from: Int) {
  require 0 <= from <= places.size
  decreases places.size - from

  spec found = least_score(places[from..], last_survey(places[..from]), none)
  claim every at in from..places.size {
    if score_at(places, at) is some(score) { found is some(lowest) and lowest.is_at_most(score) }
  }

  claim found is none or any at in from..places.size { score_at(places, at) == found }

  if from < places.size {
    least_from(places, from + 1)
    surveys_join(places[..from], [places[from]])
  }
}

proof fn score_is_value(
  places: [Place],
  at: Int,
  files: Files,
  storms: Storms,
  standings: Standings,
  policy: Policy,
) {
  require is_in_order(places), lines_up(places, files, standings, policy), 0 <= at < places.size
  require standings.are_due(files, storms, [])
  claim score_at(places, at) == true_score(files, storms, places[at].id, policy)

  place = places[at]
  if files.get(place.id) is some(file) {
    prove is_due(standings.get(place.id), files, storms, place.id, file)
    weight = Int(policy.distance_weight)
    most = policy.max_distance.seconds()
    back = time_to_survey(files, place.id, file, :earlier, most)
    on = time_to_survey(files, place.id, file, :later, most)
    earlier_survey(places, at, files, file, standings, policy)
    later_survey(places, at, files, file, standings, policy)
    scaling_keeps_order(back + on, most, weight)
    scaling_keeps_order(on, back, weight)
  }
}

proof fn earlier_survey(
  places: [Place],
  at: Int,
  files: Files,
  file: File,
  standings: Standings,
  policy: Policy,
) {
  require is_in_order(places), lines_up(places, files, standings, policy), 0 <= at < places.size
  require files.get(places[at].id) == file

  spec place = places[at]
  spec most = policy.max_distance.seconds()
  spec back = time_to_survey(files, place.id, file, :earlier, most)
  claim back >= 0
  claim if last_survey(places[..at]) is some(time) {
    time <= place.time and policy.distance_weight * back == min(place.time - time, place.max_credit)
  } else {
    back == most
  }

  last_survey_is_last(places[..at])
  if places[..at].find_last_where(each => each.is_full_survey) is some(found) {
    if files.get(places[found].id) is some(survey) {
      apart = file.tags.taken.seconds() - survey.tags.taken.seconds()
      prove value.is_survey_on(:earlier, place.id, file, places[found].id, survey)
      prove apart >= 0
      prove every other_id, other in files {
        if value.is_survey_on(:earlier, place.id, file, other_id, other) {
          other.tags.taken <= survey.tags.taken
        }
      }

      prove back == min(apart, most)
      scaling_keeps_order(apart, most, policy.distance_weight)
      scaling_keeps_order(most, apart, policy.distance_weight)
    }
  }
}

proof fn later_survey(
  places: [Place],
  at: Int,
  files: Files,
  file: File,
  standings: Standings,
  policy: Policy,
) {
  require is_in_order(places), lines_up(places, files, standings, policy), 0 <= at < places.size
  require files.get(places[at].id) == file

  spec place = places[at]
  spec most = policy.max_distance.seconds()
  spec on = time_to_survey(files, place.id, file, :later, most)
  claim on >= 0
  claim if first_survey(places[at + 1..]) is some(time) {
    time >= place.time and policy.distance_weight * on == min(time - place.time, place.max_credit)
  } else {
    on == most
  }

  first_survey_is_first(places[at + 1..])
  if places[at + 1..].find_where(each => each.is_full_survey) is some(offset) {
    found = at + 1 + offset
    if files.get(places[found].id) is some(survey) {
      apart = survey.tags.taken.seconds() - file.tags.taken.seconds()
      prove apart >= 0
      prove every other_id, other in files {
        if value.is_survey_on(:later, place.id, file, other_id, other) {
          other.tags.taken >= survey.tags.taken
        }
      }

      prove on == min(apart, most)
      scaling_keeps_order(0, apart, policy.distance_weight)
      scaling_keeps_order(apart, most, policy.distance_weight)
      scaling_keeps_order(most, apart, policy.distance_weight)
    }
  }
}

proof fn first_survey_is_first(places: [Place]) {
  claim if places.find_where(place => place.is_full_survey) is some(at) {
    first_survey(places) == places[at].time
  } else {
    first_survey(places) is none
  }

  if not places.is_empty() { first_survey_is_first(places[1..]) }
}

proof fn last_survey_is_last(places: [Place]) {
  claim if places.find_last_where(place => place.is_full_survey) is some(at) {
    last_survey(places) == places[at].time
  } else {
    last_survey(places) is none
  }

  if not places.is_empty() { last_survey_is_last(places[1..]) }
}

// ## The nearest survey

// Whether `found` is the key of the nearest full survey on one side of `key`, if there is one.
pub spec fn is_nearest_in(
  places: [Place],
  side: Side,
  key: (Moment, FileId),
  found: (Moment, FileId)?,
) -> Bool {
  (if found is some(nearest) {
    is_beyond(side, key, nearest)
      and any place in places { place.is_full_survey and place.key() == nearest }
  })
    and every place in places {
      if place.is_full_survey and is_beyond(side, key, place.key()) {
        found is some(nearest) and not is_beyond(side, place.key(), nearest)
      }
    }
}

// The same, among files.
pub spec fn is_nearest(
  files: Files,
  side: Side,
  key: (Moment, FileId),
  found: (Moment, FileId)?,
) -> Bool {
  (if found is some(nearest) {
    is_beyond(side, key, nearest)
      and files.get(nearest.1) is some(file)
      and file.is_full_survey()
      and file.tags.taken == nearest.0
  })
    and every id, file in files {
      if file.is_full_survey() and is_beyond(side, key, (file.tags.taken, id)) {
        found is some(nearest) and not is_beyond(side, (file.tags.taken, id), nearest)
      }
    }
}

spec fn is_beyond(side: Side, key: (Moment, FileId), other: (Moment, FileId)) -> Bool {
  if side is :earlier { other < key } else { other > key }
}
