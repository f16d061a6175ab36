// Finds the pair of surveys that measures a storm, and keeps each file's standing in the ranking up
// to date.
//
// Pairs aren't stored. Whether a survey is in one depends only on the surveys on either side of it,
// so a change to one file moves the standings of three at most.

import ./file { File, FileId }
import ./lineup { Standings, is_due, is_nearest, matters }
import ./ranking { Key, Ranking }
import ./storm { Standing, Storm, Storms }
import ./value { Files, is_after, is_before, is_in_pair, is_paired, is_rated_by, storms_rating }

pub data Pair { before: FileId?, after: FileId? }

pub spec fn Pair.is_of(self, storm: Storm, files: Files) -> Bool {
  every id: FileId {
    (@before == id) == (files.get(id) is some(file) and is_before(files, storm, id, file))
      and (@after == id) == (files.get(id) is some(file) and is_after(files, storm, id, file))
  }
}

pub fn pair_of(ranking: Ranking, storm: Storm) -> Pair {
  claim every files: Files {
    if ranking.ranks(files) { result.is_of(storm, files) }
  }

  Pair {
    before: ranking.survey_before(first_key_at(storm.start))?.1,
    after: if storm.end is some(end) { ranking.survey_after(last_key_at(end))?.1 } else { none },
  }
}

fn first_key_at(moment: Moment) -> Key { (moment, FileId(Int.min_value())) }

fn last_key_at(moment: Moment) -> Key { (moment, FileId(Int.max_value())) }

// The nearest full surveys on either side of a key.
type Neighbors { earlier: Key?, later: Key? }

spec fn Neighbors.are_of(self, key: Key, files: Files) -> Bool {
  opaque

  is_nearest(files, :earlier, key, @earlier) and is_nearest(files, :later, key, @later)
}

fn neighbors_of(ranking: Ranking, key: Key) -> Neighbors {
  claim every files: Files {
    if ranking.ranks(files) { result.are_of(key, files) }
  }

  Neighbors { earlier: ranking.survey_before(key), later: ranking.survey_after(key) }
}

// Whether a full survey that was taken then, between these two, would be in the storm's pair.
fn Neighbors.would_pair(self, taken: Moment, storm: Storm) -> Bool {
  if taken < storm.start { return not (@later is some(next) and next.0 < storm.start) }
  end = storm.end else return false
  taken > end and not (@earlier is some(previous) and previous.0 > end)
}

fn standing_of(file: File, around: Neighbors, storms: Storms) -> Standing {
  claim around.give(result, file, storms)

  var standing = Standing {}
  for _, storm in storms {
    is_its_pair = file.is_full_survey() and around.would_pair(file.tags.taken, storm)
    if is_its_pair { standing.is_paired = true }
    if is_its_pair or storm.covers(file.tags.taken) {
      standing.rating = max(standing.rating, storm.rating)
    }
  }

  standing
}

// Works out the standings of these files again, apart from any that was removed.
fn rate(edit ranking: Ranking, ids: [FileId], files: Files, storms: Storms) {
  proved require ranking.ranks(files) and ranking.standings.are_due(files, storms, ids)
  claim ranking.is_up_to_date(files, storms) and ranking.policy == old ranking.policy

  for done, id in ids {
    invariant ranking.standings.are_due(files, storms, ids[done..])

    file = files.get(id) else continue
    around = neighbors_of(ranking, (file.tags.taken, id))
    standing = standing_of(file, around, storms)
    spec was = ranking
    ranking.update(id, file, standing)
    proof ranking.keeps_up(was, files, files, id, file.tags.taken)
    proof around.give_what_is_due(standing, files, storms, id, file)
  }
}

// Catches up with the file at `key`, which has just been added to `files`, changed or removed.
pub fn rank_again(
  edit ranking: Ranking,
  key: Key,
  files: Files,
  storms: Storms,
  was: ProofOnly<Files>,
) {
  proved require ranking.is_up_to_date(was, storms) and differ_only_at(key, was, files)
  claim ranking.is_up_to_date(files, storms) and ranking.policy == old ranking.policy

  (taken, id) = key
  if files.get(id) is some(file) { ranking.update(id, file) } else { ranking.remove(id, taken) }
  proof ranking.keeps_up(old ranking, was, files, id, taken)
  rate_around(edit ranking, key, files, storms, was)
}

// Mends the standings near `key`, once the ranking has dropped its file or taken it with none.
fn rate_around(
  edit ranking: Ranking,
  key: Key,
  files: Files,
  storms: Storms,
  was: ProofOnly<Files>,
) {
  proved require ranking.ranks(files) and differ_only_at(key, was, files)
  proved require ranking.standings.are_due(was, storms, [key.1])
  proved require if files.get(key.1) is some(file) and matters(file) {
    ranking.standings.get(key.1) == Standing {}
  }

  claim ranking.is_up_to_date(files, storms) and ranking.policy == old ranking.policy

  if storms.is_empty() { return }
  (taken, id) = key
  around = neighbors_of(ranking, key)
  proof around.are_all_that_go_stale(key, ranking.standings, was, files, storms)
  if storms.any((_, storm) => around.would_pair(taken, storm)) {
    rate(edit ranking, [around.earlier?.1 else id, id, around.later?.1 else id], files, storms)
  } else if storms.any((_, storm) => storm.covers(taken)) {
    rate(edit ranking, [id], files, storms)
  } else {
    prove every file: File {
      if file.tags.taken == taken { is_due(Standing {}, files, storms, id, file) }
    } by {
      around.give_what_is_due(Standing {}, files, storms, id, file)
    }
  }
}

// Catches up with a storm that has just been added to `storms`, or taken out of them.
pub fn rate_for_storm(
  edit ranking: Ranking,
  storm: Storm,
  files: Files,
  storms: Storms,
  was: ProofOnly<Storms>,
) {
  proved require ranking.is_up_to_date(files, was)
  proved require has_all_but(storm, was, storms) and has_all_but(storm, storms, was)
  claim ranking.is_up_to_date(files, storms) and ranking.policy == old ranking.policy

  var ids = ranking.ids_during(storm)
  pair = pair_of(ranking, storm)
  if pair.before is some(id) { ids.push(id) }
  if pair.after is some(id) { ids.push(id) }
  prove every id, file in files {
    if matters(file) and not ids.has(id) {
      is_due(ranking.standings.get(id), files, storms, id, file)
    }
  } by {
    other_storms_decide(storm, was, storms, files, id, file)
  }

  rate(edit ranking, ids, files, storms)
}

// ## Why no other standing changes

// Whether no other file differs, and this one keeps its time.
pub spec fn differ_only_at(key: Key, was: Files, files: Files) -> Bool {
  (if was.get(key.1) is some(file) { file.tags.taken == key.0 })
    and (if files.get(key.1) is some(file) { file.tags.taken == key.0 })
    and every other: FileId { other == key.1 or files.get(other) == was.get(other) }
}

// Whether `storms` has each of `others`, apart from this storm.
pub spec fn has_all_but(storm: Storm, storms: Storms, others: Storms) -> Bool {
  every name, other in others { other == storm or storms.get(name) == other }
}

spec fn Neighbors.pair(self, file: File, storm: Storm) -> Bool {
  file.is_full_survey() and @would_pair(file.tags.taken, storm)
}

// Whether this is the standing of a file that has these neighbors.
spec fn Neighbors.give(self, standing: Standing, file: File, storms: Storms) -> Bool {
  opaque

  standing.is_paired == (any _, storm in storms { @pair(file, storm) })
    and (every _, storm in storms {
      if @pair(file, storm) or storm.covers(file.tags.taken) { standing.rating >= storm.rating }
    })
    and (standing.rating == 0 or any _, storm in storms {
      (@pair(file, storm) or storm.covers(file.tags.taken)) and standing.rating == storm.rating
    })
}

proof fn Neighbors.give_what_is_due(
  self,
  standing: Standing,
  files: Files,
  storms: Storms,
  id: FileId,
  file: File,
) {
  require @are_of((file.tags.taken, id), files), @give(standing, file, storms)
  claim is_due(standing, files, storms, id, file)
}

// Whether a change at `key` can move the file with this id into the storm's pair, or out of it.
spec fn Neighbors.may_move(self, key: Key, storm: Storm, id: FileId) -> Bool {
  @would_pair(key.0, storm) and (@earlier?.1 == id or @later?.1 == id)
}

proof fn Neighbors.shield_pair(
  self,
  key: Key,
  was: Files,
  files: Files,
  storm: Storm,
  id: FileId,
  file: File,
) {
  require @are_of(key, files), differ_only_at(key, was, files)
  require id != key.1, files.get(id) == file, not @may_move(key, storm, id)
  claim is_in_pair(files, storm, id, file) == is_in_pair(was, storm, id, file)

  // Only the next survey decides whether this one is a "before", and only the previous an "after".
  prove is_before(files, storm, id, file) == is_before(was, storm, id, file)
    and is_after(files, storm, id, file) == is_after(was, storm, id, file)
}

proof fn Neighbors.are_all_that_go_stale(
  self,
  key: Key,
  standings: Standings,
  was: Files,
  files: Files,
  storms: Storms,
) {
  require @are_of(key, files), differ_only_at(key, was, files)
  require standings.are_due(was, storms, [key.1])

  spec is_by_a_storm = any _, storm in storms { @would_pair(key.0, storm) }
  claim standings.are_due(files, storms, [@earlier?.1 else key.1, key.1, @later?.1 else key.1])
  claim is_by_a_storm or standings.are_due(files, storms, [key.1])

  prove every id, file in files {
    if matters(file)
        and id != key.1
        and not (is_by_a_storm and (@earlier?.1 == id or @later?.1 == id)) {
      is_due(standings.get(id), files, storms, id, file)
    }
  } by {
    prove every _, storm in storms {
      is_in_pair(files, storm, id, file) == is_in_pair(was, storm, id, file)
    } by {
      @shield_pair(key, was, files, storm, id, file)
    }
  }
}

proof fn other_storms_decide(
  storm: Storm,
  was: Storms,
  storms: Storms,
  files: Files,
  id: FileId,
  file: File,
) {
  require has_all_but(storm, was, storms), has_all_but(storm, storms, was)
  require not is_rated_by(files, storm, id, file)
  claim is_paired(files, storms, id, file) == is_paired(files, was, id, file)
  claim storms_rating(files, storms, id, file) == storms_rating(files, was, id, file)
}
