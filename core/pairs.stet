// Finds the pair of surveys that measures a storm. Pairs aren't stored, so none is ever out of
// date.

import ./file { FileId }
import ./ranking { Key, Ranking }
import ./storm { Storm }

pub data Pair { before: FileId?, after: FileId? }

pub fn pair_of(ranking: Ranking, storm: Storm) -> Pair {
  Pair {
    before: ranking.survey_before(first_key_at(storm.start))?.1,
    after: if storm.end is some(end) { ranking.survey_after(last_key_at(end))?.1 } else { none },
  }
}

fn first_key_at(moment: Moment) -> Key { (moment, FileId(Int.min_value())) }

fn last_key_at(moment: Moment) -> Key { (moment, FileId(Int.max_value())) }
