import random
import ./file { File, FileId, Layer, Tags }
import ./policy { Policy }

fn file_of(tags: Tags, layer_count: Size) -> File {
  layer = Layer { size: 0, checksum: 0, extents: [] }
  File.new("", tags, layer_count, List.filled(layer_count, layer))
}

fn at_hour(hour: Int) -> Tags { Tags { taken: Moment.epoch() + hour * 1h } }

// Returns the position of the file that would shed first.
fn first_to_shed(files: [File], policy: Policy = Policy {}) -> Int? {
  var ranking = Ranking.new(policy)
  for i, file in files { ranking.update(FileId(i), file) }
  ranking.lowest().map(id => Int(id))
}

// Puts full surveys before and after the files, which then keep their positions.
fn between_surveys(files: [File], first: Int, last: Int) -> List<File> {
  files + [first, last].map(hour => file_of(Tags { ..at_hour(hour), is_pinned: true }, 2))
}

fn plain_at_hour(hour: Int) -> File { file_of(Tags { ..at_hour(hour), is_survey: false }, 2) }

test "other things being equal, the older file sheds first" {
  expect first_to_shed([file_of(at_hour(5), 2), file_of(at_hour(4), 2)]) == 1
}

test "a storm outlasts calm weather that's newer" {
  expect first_to_shed([file_of(Tags { ..at_hour(0), storm: 1 }, 2), file_of(at_hour(99), 2)]) == 1
}

test "a file near a full survey goes before an older one that's far from any" {
  files = [plain_at_hour(50), plain_at_hour(99)]
  expect first_to_shed(files) == 0
  expect first_to_shed(between_surveys(files, 0, 100)) == 1
}

test "a survey goes first if its loss leaves the smallest gap, however close its neighbor is" {
  surveys = [100, 101, 110].map(hour => file_of(at_hour(hour), 2))
  expect first_to_shed(between_surveys(surveys, 0, 130)) == 1
}

test "a finer layer goes before a coarser one that's a little older" {
  expect first_to_shed([file_of(at_hour(0), 2), file_of(at_hour(1), 3)]) == 1
}

test "a tie goes against the file that was written first" {
  expect first_to_shed(List.filled(5, plain_at_hour(0))) == 0
}

test "essential layers and pinned files are never chosen" {
  pinned = Tags { ..at_hour(0), is_pinned: true }
  expect first_to_shed([]) is none
  expect first_to_shed([file_of(at_hour(0), 1), file_of(pinned, 3)]) is none
}

test "the heaviest policy copes with the first and last moments that there are" {
  century = 36_525 * 24h
  policy = Policy {
    storm_credit: century,
    distance_weight: 0xffff,
    max_distance: century,
    layer_penalty: century,
  }

  hours = [1 << 40, -(1 << 40)]
  expect first_to_shed(hours.map(hour => file_of(Tags { ..at_hour(hour), storm: 255 }, 9)), policy)
    == 1
}

// The plain version, which measures every distance afresh.
fn lowest_by_scanning(files: Map<Int, File>, policy: Policy) -> Int? {
  var values = List<(Int, Int)>()
  for id, file in files {
    if file.tags.is_pinned or file.layers.size == 1 { continue }

    // The time back to the full survey before, and on to the one after.
    var back = policy.max_distance.seconds(), on = back
    for other_id, other in files {
      if other_id == id or not other.is_full_survey() { continue }
      apart = (other.tags.taken - file.tags.taken).abs().seconds()
      is_earlier = (other.tags.taken, other_id) < (file.tags.taken, id)
      if is_earlier { back = min(back, apart) } else { on = min(on, apart) }
    }

    gap = min(back + on, policy.max_distance.seconds())
    distance = if file.is_full_survey() { gap } else { min(back, on) }
    base = policy.base_value(file.tags, file.layers.size - 1)
    values.push((base + policy.distance_weight * distance, id))
  }

  values.min()?.1
}

// Returns the tree's true height, or none if it's out of balance.
fn balanced_height(tree: Tree) -> Int? {
  node = tree else return 0
  left = try balanced_height(node.left)
  right = try balanced_height(node.right)
  if (left - right).abs() > 1 { none } else { 1 + max(left, right) }
}

test "the tree agrees with a scan of every file, and stays balanced" (seed: u64) {
  var rng = random.new(seed), files = Map<Int, File>()
  policy = Policy {
    storm_credit: rng.below(20) * 1h,
    distance_weight: u16(rng.below(6)),
    max_distance: rng.below(60) * 1h,
    layer_penalty: rng.below(20) * 1h,
  }

  var ranking = Ranking.new(policy)
  for _ in 0..150 {
    id = if rng.below(4) == 0 { ranking.lowest() else FileId(0) } else { FileId(rng.below(60)) }
    if edit files.get(Int(id)) is some(file) {
      if rng.below(4) == 0 {
        ranking.remove(id, file.tags.taken)
        _ = files.swap_remove(Int(id))
      } else {
        if rng.below(4) == 0 {
          file.tags.is_pinned = not file.tags.is_pinned
        } else {
          _ = file.shed()
        }

        ranking.update(id, file)
      }
    } else {
      tags = Tags {
        ..at_hour(rng.below(200) - 100),
        storm: u8(rng.below(3)),
        is_survey: rng.below(4) > 0,
      }

      file = file_of(tags, 1 + rng.below(4))
      ranking.update(id, file)
      files[Int(id)] = file
    }

    expect ranking.lowest().map(lowest => Int(lowest)) == lowest_by_scanning(files, policy)
    expect balanced_height(ranking.root) == height(ranking.root)
  }
}
