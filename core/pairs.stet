// Finds the pair of surveys that measures a storm, and keeps each file's standing in the ranking up
// to date.
//
// Pairs aren't stored. Whether a survey is in one depends only on the surveys on either side of it,
// so a change to one file moves the standings of three at most.

import ./file { File, FileId }
import ./ranking { Key, Ranking }
import ./storm { Standing, Storm, Storms }
import ./value { Files }

pub data Pair { before: FileId?, after: FileId? }

pub fn pair_of(ranking: Ranking, storm: Storm) -> Pair {
  Pair {
    before: ranking.survey_before(first_key_at(storm.start))?.1,
    after: if storm.end is some(end) { ranking.survey_after(last_key_at(end))?.1 } else { none },
  }
}

fn first_key_at(moment: Moment) -> Key { (moment, FileId(Int.min_value())) }

fn last_key_at(moment: Moment) -> Key { (moment, FileId(Int.max_value())) }

// The nearest full surveys on either side of a key.
type Neighbors { earlier: Key?, later: Key? }

fn neighbors_of(ranking: Ranking, key: Key) -> Neighbors {
  Neighbors { earlier: ranking.survey_before(key), later: ranking.survey_after(key) }
}

// Whether a full survey that was taken then, between these two, would be in the storm's pair.
fn Neighbors.would_pair(self, taken: Moment, storm: Storm) -> Bool {
  if taken < storm.start { return not (@later is some(next) and next.0 < storm.start) }
  end = storm.end else return false
  taken > end and not (@earlier is some(previous) and previous.0 > end)
}

fn standing_of(file: File, around: Neighbors, storms: Storms) -> Standing {
  var standing = Standing {}
  for _, storm in storms {
    is_in_pair = file.is_full_survey() and around.would_pair(file.tags.taken, storm)
    if is_in_pair { standing.is_paired = true }
    if is_in_pair or storm.covers(file.tags.taken) {
      standing.rating = max(standing.rating, storm.rating)
    }
  }

  standing
}

// Works out the standings of these files again, apart from any that was removed.
fn rate(edit ranking: Ranking, ids: [FileId], files: Files, storms: Storms) {
  for id in ids {
    file = files.get(id) else continue
    around = neighbors_of(ranking, (file.tags.taken, id))
    ranking.update(id, file, standing_of(file, around, storms))
  }
}

// Catches up with the file at `key`, once the ranking has dropped it or taken it with no standing.
pub fn rate_around(edit ranking: Ranking, key: Key, files: Files, storms: Storms) {
  if storms.is_empty() { return }
  (taken, id) = key
  around = neighbors_of(ranking, key)
  if storms.any((_, storm) => around.would_pair(taken, storm)) {
    rate(edit ranking, [around.earlier?.1 else id, id, around.later?.1 else id], files, storms)
  } else if storms.any((_, storm) => storm.covers(taken)) {
    rate(edit ranking, [id], files, storms)
  }
}

// Catches up with a storm that has just been added to `storms`, or taken out of them.
pub fn rate_for_storm(edit ranking: Ranking, storm: Storm, files: Files, storms: Storms) {
  var ids = ranking.ids_during(storm)
  pair = pair_of(ranking, storm)
  if pair.before is some(id) { ids.push(id) }
  if pair.after is some(id) { ids.push(id) }
  rate(edit ranking, ids, files, storms)
}
