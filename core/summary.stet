// Sums up the files in a stretch of time, so that two stretches can be joined in constant time.
//
// When one survey loses a layer, any number of files get further from their nearest full survey, so
// a queue of finished values would need that many updates. But with weight w, a file at time t
// between full surveys at p and q has the value
//
//     min(base + w*t - w*p,  base - w*t + w*q,  base + w*max_distance)
//
// and a full survey there has `min(base + w*q - w*p, base + w*max_distance)`. Each is a sum of
// terms that depend on one file. So a summary remembers the least partial sums among its files that
// still lack a p or a q. They're finished when it's joined to a summary that has a survey.

import ./file { File, FileId, Tags }
import ./lineup { Place, Score, first_survey, last_survey, least, least_score, place_of }
import ./policy { Policy }
import ./storm { Standing }

// A file's finest layer. Those of the storms' pairs go after all the others. If two have the same
// value, the file that was written first loses it.
type Candidate { is_paired: Bool, value: Int, id: FileId }

// What the rest of the tree needs to know about the files in a stretch of time.
pub type Summary {
  // The times of its first and last full surveys, multiplied by w.
  surveys: (Int, Int)? = none,

  // The lowest finished value.
  lowest: Candidate? = none,

  // The least partial sums that still lack a `- w*p`, a `+ w*q`, or both. Only a stretch's one and
  // only full survey can lack both.
  needs_earlier: Candidate? = none,
  needs_later: Candidate? = none,
  needs_both: Candidate? = none,

  // The files that it sums up.
  pub readonly places: ProofOnly<List<Place>>,
}
  claim @surveys?.0 == first_survey(@places) and @surveys?.1 == last_survey(@places)
  claim @surveys is not none or @needs_both is none
  // Whatever surveys come before and after, it gives the same answer as a look at every file.
  claim every earlier: Int? {
    every later: Int? {
      @finished(earlier, later) == least_score(@places, earlier, later)
    }
  }

// The least of its sums, once they're finished with the times of the surveys on either side.
spec fn Summary.finished(self, earlier: Int?, later: Int?) -> Score? {
  opaque

  claim every bound: Score {
    bound.is_under(result)
      == (bound.is_under(score(@lowest, 0, 0))
        and bound.is_under(score(@needs_earlier, earlier, 0))
        and bound.is_under(score(@needs_later, 0, later))
        and bound.is_under(score(@needs_both, earlier, later)))
  }

  least(
    least(score(@lowest, 0, 0), score(@needs_earlier, earlier, 0)),
    least(score(@needs_later, 0, later), score(@needs_both, earlier, later)),
  )
}

spec fn score(candidate: Candidate?, earlier: Int?, later: Int?) -> Score? {
  found = try candidate
  Score {
    is_paired: found.is_paired,
    value: found.value - (try earlier) + (try later),
    id: found.id,
  }
}

pub fn Summary.lowest_id(self) -> FileId? {
  claim result == least_score(@places, none, none)?.id

  @lowest?.id
}

pub fn Summary.has_survey(self) -> Bool {
  claim result == any place in @places { place.is_full_survey }

  @surveys is not none
}

pub fn summary_of(id: FileId, file: File, standing: Standing, policy: Policy) -> Summary {
  claim result.places == [place_of(id, file, standing, policy)]

  time = policy.distance_weight * file.tags.taken.seconds()
  var summary = Summary { places: proof_only([place_of(id, file, standing, policy)]) }
  if file.is_full_survey() { summary.surveys = (time, time) }
  if file.can_shed() {
    is_paired = standing.is_paired
    rated = Tags { ..file.tags, storm: max(file.tags.storm, standing.rating) }
    base = policy.base_value(rated, file.layers.size - 1)
    summary.lowest = Candidate { is_paired, value: base + policy.max_distance_credit(), id }
    if file.is_full_survey() {
      summary.needs_both = Candidate { is_paired, value: base, id }
    } else {
      summary.needs_earlier = Candidate { is_paired, value: base + time, id }
      summary.needs_later = Candidate { is_paired, value: base - time, id }
    }
  }

  summary
}

// Sums up two stretches of time, one after the other.
pub fn join(early: Summary, late: Summary) -> Summary {
  claim result.places == early.places + late.places

  var both = Summary {
    surveys: early.surveys else late.surveys,
    lowest: lower(early.lowest, late.lowest),
    needs_earlier: early.needs_earlier,
    needs_later: late.needs_later,
    places: proof_only(early.places + late.places),
  }

  if early.surveys is some((first, last)) {
    both.lowest = lower(both.lowest, plus(late.needs_earlier, -last))
    both.needs_later = lower(both.needs_later, plus(late.needs_both, -last))
    if late.surveys is some((_, very_last)) { both.surveys = (first, very_last) }
  } else {
    both.needs_both = late.needs_both
    both.needs_earlier = lower(both.needs_earlier, late.needs_earlier)
  }

  if late.surveys is some((first, _)) {
    both.lowest = lower(both.lowest, plus(early.needs_later, first))
    both.needs_earlier = lower(both.needs_earlier, plus(early.needs_both, first))
  } else {
    both.needs_both = early.needs_both
    both.needs_later = lower(both.needs_later, early.needs_later)
  }

  proof lineup.surveys_join(early.places, late.places)
  prove every earlier: Int? {
    every later: Int? {
      both.finished(earlier, later) == least_score(both.places, earlier, later)
    }
  } by {
    lineup.is_least_by_its_bounds(
      both.finished(earlier, later),
      early.finished(earlier, late.surveys?.0 else later),
      late.finished(early.surveys?.1 else earlier, later),
    )
    lineup.scores_join(early.places, late.places, earlier, later)
  }

  both
}

fn lower(a: Candidate?, b: Candidate?) -> Candidate? {
  x = a else return b
  y = b else return a
  if (x.is_paired, x.value, x.id) < (y.is_paired, y.value, y.id) { x } else { y }
}

fn plus(candidate: Candidate?, amount: Int) -> Candidate? {
  candidate.map(found => Candidate { ..found, value: found.value + amount })
}
