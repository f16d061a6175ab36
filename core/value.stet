// Which layer goes first, as README.md and NOTES.md say it. This is only for claims. It calls none
// of the code that it judges, so that a slip there can't be in both.

import ./file { File, FileId }
import ./policy { Policy }
import ./storm { Storm, Storms }

pub type Files = Map<FileId, File>

// Whether this file's finest layer is the lowest-valued one that may go. The storms' pairs come
// after every other file, and a tie goes against the file that was written first.
pub spec fn goes_first(files: Files, storms: Storms, id: FileId, policy: Policy) -> Bool {
  files.get(id) is some(file) and is_eligible(file) and every other_id, other in files {
    if is_eligible(other) {
      if is_paired(files, storms, id, file) == is_paired(files, storms, other_id, other) {
        (value(files, storms, id, file, policy), id)
          <= (value(files, storms, other_id, other, policy), other_id)
      } else {
        is_paired(files, storms, other_id, other)
      }
    }
  }
}

pub spec fn is_eligible(file: File) -> Bool { not file.tags.is_pinned and file.layers.size > 1 }

// The value of a file's finest layer. Today's date would take the same from every value.
pub spec fn value(files: Files, storms: Storms, id: FileId, file: File, policy: Policy) -> Int {
  opaque

  file.tags.taken.seconds()
    + max(Int(file.tags.storm), storms_rating(files, storms, id, file))
      * policy.storm_credit.seconds()
    + policy.distance_weight * distance(files, id, file, policy.max_distance.seconds())
    - (file.layers.size - 1) * policy.layer_penalty.seconds()
}

pub spec fn distance(files: Files, id: FileId, file: File, most: Int) -> Int {
  back = time_to_survey(files, id, file, :earlier, most)
  on = time_to_survey(files, id, file, :later, most)
  if is_fully_detailed(file) { min(back + on, most) } else { min(back, on) }
}

pub spec fn is_fully_detailed(file: File) -> Bool {
  file.tags.is_survey and file.layers_given > 1 and file.layers.size == file.layers_given
}

pub spec type Side = earlier | later

// The seconds to the nearest fully detailed survey on one side, or `most` if there's none so near.
pub spec fn time_to_survey(files: Files, id: FileId, file: File, side: Side, most: Int) -> Int {
  opaque

  claim result <= most
  claim every other_id, other in files {
    if is_survey_on(side, id, file, other_id, other) { result <= seconds_apart(file, other) }
  }

  claim result == most or any other_id, other in files {
    is_survey_on(side, id, file, other_id, other) and result == seconds_apart(file, other)
  }

  var nearest = most
  for other_id, other in files {
    if is_survey_on(side, id, file, other_id, other) {
      nearest = min(nearest, seconds_apart(file, other))
    }
  }

  nearest
}

// Files with the same time are in the order that they were written.
pub spec fn is_survey_on(
  side: Side,
  id: FileId,
  file: File,
  other_id: FileId,
  other: File,
) -> Bool {
  is_fully_detailed(other) and match side {
    :earlier => (other.tags.taken, other_id) < (file.tags.taken, id)
    :later => (other.tags.taken, other_id) > (file.tags.taken, id)
  }
}

pub spec fn seconds_apart(a: File, b: File) -> Int {
  (a.tags.taken.seconds() - b.tags.taken.seconds()).abs()
}

// The highest rating of the storms that a file was taken in, or whose pair it's in.
pub spec fn storms_rating(files: Files, storms: Storms, id: FileId, file: File) -> Int {
  opaque

  claim result >= 0
  claim every _, storm in storms {
    if is_rated_by(files, storm, id, file) { result >= storm.rating }
  }

  claim result == 0 or any _, storm in storms {
    is_rated_by(files, storm, id, file) and result == storm.rating
  }

  var highest = 0
  for _, storm in storms {
    if is_rated_by(files, storm, id, file) { highest = max(highest, Int(storm.rating)) }
  }

  highest
}

pub spec fn is_rated_by(files: Files, storm: Storm, id: FileId, file: File) -> Bool {
  is_during(storm, file.tags.taken) or is_in_pair(files, storm, id, file)
}

pub spec fn is_during(storm: Storm, taken: Moment) -> Bool {
  taken >= storm.start and not has_ended(storm, taken)
}

pub spec fn has_ended(storm: Storm, taken: Moment) -> Bool {
  storm.end is some(end) and end < taken
}

pub spec fn is_paired(files: Files, storms: Storms, id: FileId, file: File) -> Bool {
  opaque

  any _, storm in storms { is_in_pair(files, storm, id, file) }
}

pub spec fn is_in_pair(files: Files, storm: Storm, id: FileId, file: File) -> Bool {
  opaque

  is_before(files, storm, id, file) or is_after(files, storm, id, file)
}

// Whether this is the latest fully detailed survey that was taken before the storm's start.
pub spec fn is_before(files: Files, storm: Storm, id: FileId, file: File) -> Bool {
  is_fully_detailed(file) and file.tags.taken < storm.start and every other_id, other in files {
    if is_survey_on(:later, id, file, other_id, other) { other.tags.taken >= storm.start }
  }
}

// Whether this is the earliest that was taken after its end.
pub spec fn is_after(files: Files, storm: Storm, id: FileId, file: File) -> Bool {
  is_fully_detailed(file) and has_ended(storm, file.tags.taken) and every other_id, other in files {
    if is_survey_on(:earlier, id, file, other_id, other) { not has_ended(storm, other.tags.taken) }
  }
}
