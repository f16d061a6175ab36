// Finds the lowest-valued layer at once, and takes O(log n) time for any change.
//
// Files are kept in an AVL tree by time, and each node has a summary of the files below it.

import ./file { File, FileId }
import ./lineup {
  Place, Standings, after, before, is_in_order, is_nearest, is_nearest_in, lines_up, matters,
  place_of,
}
import ./policy { Policy }
import ./storm { Standing, Storm, Storms }
import ./summary { Summary, join, summary_of }
import ./value { Files, goes_first, is_during, is_eligible }

pub type Key = (Moment, FileId)
type Tree = Box<Node>?

type Node {
  key: Key,
  own: Summary,
  subtree: Summary,
  height: Int = 1,
  left: Tree = none,
  right: Tree = none,
}

spec fn places_in(tree: Tree) -> [Place] {
  node = tree else return []
  places_in(node.left) + node.own.places + places_in(node.right)
}

// Whether each node has one file, under its own key, and a summary that's up to date.
spec fn is_sound(tree: Tree) -> Bool {
  node = tree else return true
  is_sound(node.left)
    and is_sound(node.right)
    and is_one_file(node.own, node.key)
    and node.subtree.places == places_in(tree)
}

spec fn is_one_file(own: Summary, key: Key) -> Bool {
  own.places.size == 1 and own.places[0].key() == key
}

// Whether the node is sound, apart from its own `subtree`.
spec fn Node.has_sound_parts(self) -> Bool {
  is_sound(@left) and is_sound(@right) and is_one_file(@own, @key)
}

spec fn Node.places(self) -> [Place] { places_in(@left) + @own.places + places_in(@right) }

spec fn Node.is_sound_with(self, places: [Place]) -> Bool {
  @has_sound_parts() and @places() == places and @subtree.places == places
}

// It only holds the files that can shed or are full surveys.
pub type Ranking {
  pub readonly policy: Policy,
  root: Tree = none,
  pub readonly standings: ProofOnly<Standings> = proof_only(Standings { given: SpecMap() }),
}
  claim is_sound(@root) and is_in_order(places_in(@root))

pub spec fn Ranking.places(self) -> [Place] {
  claim is_in_order(result)

  places_in(@root)
}

// Whether it's up to date with these files, apart from their standings.
pub spec fn Ranking.ranks(self, files: Files) -> Bool {
  opaque

  lines_up(@places(), files, @standings, @policy)
}

pub spec fn Ranking.is_up_to_date(self, files: Files, storms: Storms) -> Bool {
  @ranks(files) and @standings.are_due(files, storms, [])
}

pub fn Ranking.new(policy: Policy) -> Ranking {
  claim result.policy == policy
  claim every files: Files {
    every storms: Storms {
      if files.is_empty() { result.is_up_to_date(files, storms) }
    }
  }

  Ranking { policy }
}

// Returns the file whose finest layer has the lowest value, among those that can shed. A survey in
// a storm's pair only counts if no other file can.
pub fn Ranking.lowest(self) -> FileId? {
  claim every files: Files {
    every storms: Storms {
      if @is_up_to_date(files, storms) {
        if result is some(id) {
          goes_first(files, storms, id, @policy)
        } else {
          every _, file in files { not is_eligible(file) }
        }
      }
    }
  } by {
    lineup.least_score_goes_first(@places(), files, storms, @standings, @policy)
  }

  @root?.subtree.lowest_id()
}

// Returns the last full survey before this key, which needn't be a file's.
pub fn Ranking.survey_before(self, key: Key) -> Key? {
  claim every files: Files {
    if @ranks(files) { is_nearest(files, :earlier, key, result) }
  }

  last_survey_before(@root, key)
}

pub fn Ranking.survey_after(self, key: Key) -> Key? {
  claim every files: Files {
    if @ranks(files) { is_nearest(files, :later, key, result) }
  }

  first_survey_after(@root, key)
}

// Returns the files here that were taken in this storm.
pub fn Ranking.ids_during(self, storm: Storm) -> List<FileId> {
  claim every files: Files {
    if @ranks(files) {
      every id, file in files {
        if matters(file) and is_during(storm, file.tags.taken) { result.has(id) }
      }
    }
  }

  var ids = List<FileId>()
  add_ids_during(@root, storm, edit ids)
  ids
}

// Adds a file, or takes note of a change to it. Its `taken` mustn't have changed.
pub fn Ranking.update(edit self, id: FileId, file: File, standing: Standing = Standing {}) {
  claim @policy == old @policy
  claim @follows(old self, id, file.tags.taken, file)
  claim if matters(file) { @standings.get(id) == standing }

  if file.can_shed() or file.is_full_survey() {
    proof lineup.stays_in_order(places_in(@root), (file.tags.taken, id), [
      place_of(id, file, standing, @policy),
    ])
    put(edit @root, (file.tags.taken, id), summary_of(id, file, standing, @policy))
    @standings = proof_only(Standings { given: @standings.given.with_entry(id, standing) })
  } else {
    @remove(id, file.tags.taken)
  }
}

pub fn Ranking.remove(edit self, id: FileId, taken: Moment) {
  claim @policy == old @policy
  claim @follows(old self, id, taken, none)

  proof lineup.stays_in_order(places_in(@root), (taken, id), [])
  remove_key(edit @root, (taken, id))
}

// Whether this is `was`, with the file that has this id and time now being `now`.
pub spec fn Ranking.follows(self, was: Ranking, id: FileId, taken: Moment, now: File?) -> Bool {
  opaque

  added: [Place] = if now is some(file) and matters(file) {
    [place_of(id, file, @standings.get(id), @policy)]
  } else {
    []
  }

  @policy == was.policy
    and @standings.differ_only_in(id, was.standings)
    and (if now is some(file) { file.tags.taken == taken })
    and @places() == before(was.places(), (taken, id)) + added + after(was.places(), (taken, id))
}

// A ranking that follows a change to one file stays up to date.
pub proof fn Ranking.keeps_up(
  self,
  was: Ranking,
  files: Files,
  changed: Files,
  id: FileId,
  taken: Moment,
) {
  require was.ranks(files), @follows(was, id, taken, changed.get(id))
  require if files.get(id) is some(file) { file.tags.taken == taken }
  require every other: FileId { other == id or changed.get(other) == files.get(other) }
  claim @ranks(changed) and @standings.differ_only_in(id, was.standings)

  unfold was.ranks(files)
  unfold @follows(was, id, taken, changed.get(id))
  prove every place in @places() { place.id == id or was.places().has(place) }
  prove every place in was.places() { place.id == id or @places().has(place) }
  prove lines_up(@places(), changed, @standings, @policy)
}

// It leaves the path to `key` at most once, since a subtree off that path has a survey or is
// skipped.
fn last_survey_before(tree: Tree, key: Key) -> Key? {
  proved require is_sound(tree) and is_in_order(places_in(tree))
  claim is_nearest_in(places_in(tree), :earlier, key, result)

  node = try tree
  if not node.subtree.has_survey() { return none }
  if node.key < key {
    if last_survey_before(node.right, key) is some(found) { return found }
    if node.own.has_survey() { return node.key }
  }

  last_survey_before(node.left, key)
}

fn first_survey_after(tree: Tree, key: Key) -> Key? {
  proved require is_sound(tree) and is_in_order(places_in(tree))
  claim is_nearest_in(places_in(tree), :later, key, result)

  node = try tree
  if not node.subtree.has_survey() { return none }
  if node.key > key {
    if first_survey_after(node.left, key) is some(found) { return found }
    if node.own.has_survey() { return node.key }
  }

  first_survey_after(node.right, key)
}

fn add_ids_during(tree: Tree, storm: Storm, edit ids: List<FileId>) {
  proved require is_sound(tree) and is_in_order(places_in(tree))
  claim every id in old ids { ids.has(id) }
  claim every place in places_in(tree) {
    if is_during(storm, place.taken) { ids.has(place.id) }
  }

  node = tree else return
  (taken, id) = node.key
  if taken >= storm.start { add_ids_during(node.left, storm, edit ids) }
  if storm.covers(taken) { ids.push(id) }
  if taken <= (storm.end else taken) { add_ids_during(node.right, storm, edit ids) }
}

fn put(edit tree: Tree, key: Key, own: Summary) {
  proved require is_sound(tree) and is_in_order(places_in(tree)) and is_one_file(own, key)
  spec was = places_in(old tree)
  claim is_sound(tree) and places_in(tree) == before(was, key) + own.places + after(was, key)

  edit node = tree else {
    tree = Box.of(Node { key, own, subtree: own })
    return
  }

  prove node.own.places == [node.own.places[0]]
  proof lineup.splits(places_in(node.left), node.own.places[0], places_in(node.right), key)
  if key < node.key {
    put(edit node.left, key, own)
  } else if key > node.key {
    put(edit node.right, key, own)
  } else {
    node.own = own
  }

  rebalance(edit node)
}

fn remove_key(edit tree: Tree, key: Key) {
  proved require is_sound(tree) and is_in_order(places_in(tree))
  spec was = places_in(old tree)
  claim is_sound(tree) and places_in(tree) == before(was, key) + after(was, key)

  edit node = tree else return
  prove node.own.places == [node.own.places[0]]
  proof lineup.splits(places_in(node.left), node.own.places[0], places_in(node.right), key)
  if key < node.key {
    remove_key(edit node.left, key)
  } else if key > node.key {
    remove_key(edit node.right, key)
  } else if pop_first(edit node.right) is some(next) {
    node.key = next.key
    node.own = next.own
  } else {
    rest = node.left.take()
    tree = rest
    return
  }

  rebalance(edit node)
}

fn pop_first(edit tree: Tree) -> Tree {
  proved require is_sound(tree)
  claim is_sound(tree)
  claim if result is some(first) {
    is_one_file(first.own, first.key) and places_in(old tree) == first.own.places + places_in(tree)
  } else {
    old tree is none and tree is none
  }

  edit node = tree else return none
  if node.left is none {
    rest = node.right.take()
    return replace(edit tree, rest)
  }

  first = pop_first(edit node.left)
  rebalance(edit node)
  first
}

fn height(tree: Tree) -> Int { tree?.height else 0 }

// Positive if the left side is taller.
fn Node.lean(self) -> Int { height(@left) - height(@right) }

// Works out the height and the summary again, after a change at or below this node.
fn Node.refresh(edit self) {
  proved require @has_sound_parts()
  claim @is_sound_with((old self).places())

  @height = 1 + max(height(@left), height(@right))
  var summary = @own
  if @left is some(left) { summary = join(left.subtree, summary) }
  if @right is some(right) { summary = join(summary, right.subtree) }
  @subtree = summary
}

fn rebalance(edit node: Box<Node>) {
  proved require node.has_sound_parts()
  claim node.is_sound_with((old node).places())

  lean = node.lean()
  if lean > 1 {
    if edit node.left is some(left) and left.lean() < 0 { rotate_left(edit left) }
    rotate_right(edit node)
  } else if lean < -1 {
    if edit node.right is some(right) and right.lean() > 0 { rotate_right(edit right) }
    rotate_left(edit node)
  } else {
    node.refresh()
  }
}

fn rotate_left(edit top: Box<Node>) {
  proved require top.has_sound_parts()
  claim top.is_sound_with((old top).places())

  risen = top.right.take() else panic("the taller side has a node")
  var sunk = replace(edit top, risen)
  sunk.right = top.left.take()
  sunk.refresh()
  top.left = sunk
  top.refresh()
}

fn rotate_right(edit top: Box<Node>) {
  proved require top.has_sound_parts()
  claim top.is_sound_with((old top).places())

  risen = top.left.take() else panic("the taller side has a node")
  var sunk = replace(edit top, risen)
  sunk.left = top.right.take()
  sunk.refresh()
  top.right = sunk
  top.refresh()
}
