// For proofs: files lined up in order of time, and the lowest value among them, found one by one.

import ./file { File, FileId }
import ./policy { Policy }

// What the ranking knows of a file. Its times are in seconds, multiplied by the distance weight.
pub spec data Place {
  taken: Moment,
  id: FileId,
  time: Int,
  is_full_survey: Bool,

  // The value of its finest layer before distance is counted, if that layer may go.
  base: Int?,
  max_credit: Int,
}

pub spec fn place_of(id: FileId, file: File, policy: Policy) -> Place {
  base = file.tags.taken.seconds()
    + file.tags.storm * policy.storm_credit.seconds()
    - (file.layers.size - 1) * policy.layer_penalty.seconds()

  Place {
    taken: file.tags.taken,
    id,
    time: policy.distance_weight * file.tags.taken.seconds(),
    is_full_survey: file.is_full_survey(),
    base: if file.can_shed() { base } else { none },
    max_credit: policy.distance_weight * policy.max_distance.seconds(),
  }
}

pub spec data Score { value: Int, id: FileId }

pub spec fn Score.is_at_most(self, other: Score) -> Bool {
  @value < other.value or (@value == other.value and @id <= other.id)
}

pub spec fn least(a: Score?, b: Score?) -> Score? {
  x = a else return b
  y = b else return a
  if x.is_at_most(y) { x } else { y }
}

// The place's score, given the times of the nearest full surveys before and after it.
pub spec fn Place.score(self, earlier: Int?, later: Int?) -> Score? {
  base = try @base
  var credit = @max_credit
  if @is_full_survey {
    if earlier is some(p) and later is some(q) { credit = min(credit, q - p) }
  } else {
    if earlier is some(p) { credit = min(credit, @time - p) }
    if later is some(q) { credit = min(credit, q - @time) }
  }

  Score { value: base + credit, id: @id }
}

pub spec fn Place.survey(self) -> Int? {
  if @is_full_survey { @time } else { none }
}

pub spec fn first_survey(places: [Place]) -> Int? {
  if places.is_empty() { none } else { places[0].survey() else first_survey(places[1..]) }
}

pub spec fn last_survey(places: [Place]) -> Int? {
  if places.is_empty() { none } else { last_survey(places[1..]) else places[0].survey() }
}

// The least score, given the times of the nearest full surveys before and after all these places.
pub spec fn least_score(places: [Place], earlier: Int?, later: Int?) -> Score? {
  first = places.first() else return none
  least(
    first.score(earlier, first_survey(places[1..]) else later),
    least_score(places[1..], first.survey() else earlier, later),
  )
}

pub proof fn surveys_join(a: [Place], b: [Place]) {
  claim first_survey(a + b) == (first_survey(a) else first_survey(b))
  claim last_survey(a + b) == (last_survey(b) else last_survey(a))

  if not a.is_empty() {
    prove (a + b)[1..] == a[1..] + b
    surveys_join(a[1..], b)
  }
}

pub proof fn scores_join(a: [Place], b: [Place], earlier: Int?, later: Int?) {
  claim least_score(a + b, earlier, later) == least(
    least_score(a, earlier, first_survey(b) else later),
    least_score(b, last_survey(a) else earlier, later),
  )

  if not a.is_empty() {
    prove (a + b)[1..] == a[1..] + b
    surveys_join(a[1..], b)
    scores_join(a[1..], b, a[0].survey() else earlier, later)
  }
}
