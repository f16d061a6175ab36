// Finds the lowest-valued layer at once, and takes O(log n) time for any change.
//
// When one survey loses a layer, any number of files get further from their nearest full survey, so
// a queue of finished values would need that many updates. But with weight w, a file at time t
// between full surveys at p and q has the value
//
//     min(base + w*t - w*p,  base - w*t + w*q,  base + w*max_distance)
//
// and a full survey there has `min(base + w*q - w*p, base + w*max_distance)`. Each is a sum of
// terms that depend on one file. So files are kept in an AVL tree by time, and each subtree
// remembers the least partial sums among its files that still lack a p or a q. They're finished at
// the node where they meet a survey.

import ./file { File }
import ./policy { Policy }

// Files are numbered in the order that they were written.
pub type FileId = distinct Int

// A file's finest layer. If two have the same value, the file that was written first loses it.
type Candidate { value: Int, id: FileId }

// What the rest of the tree needs to know about the files in a stretch of time.
type Summary {
  // The times of its first and last full surveys, multiplied by w.
  surveys: (Int, Int)? = none,

  // The lowest finished value.
  lowest: Candidate? = none,

  // The least partial sums that still lack a `- w*p`, a `+ w*q`, or both. Only a stretch's one and
  // only full survey can lack both.
  needs_earlier: Candidate? = none,
  needs_later: Candidate? = none,
  needs_both: Candidate? = none,
}

type Key = (Moment, FileId)
type Tree = Box<Node>?

type Node {
  key: Key,
  own: Summary,
  subtree: Summary,
  height: Int = 1,
  left: Tree = none,
  right: Tree = none,
}

// It only holds the files that can shed or are full surveys.
pub type Ranking { policy: Policy, root: Tree = none }

pub fn Ranking.new(policy: Policy) -> Ranking { Ranking { policy } }

// Returns the file whose finest layer has the lowest value, among those that can shed.
pub fn Ranking.lowest(self) -> FileId? { @root?.subtree.lowest?.id }

// Adds a file, or takes note of a change to it. Its `taken` mustn't have changed.
pub fn Ranking.update(edit self, id: FileId, file: File) {
  if file.can_shed() or file.is_full_survey() {
    put(edit @root, (file.tags.taken, id), summary_of(id, file, @policy))
  } else {
    @remove(id, file)
  }
}

pub fn Ranking.remove(edit self, id: FileId, file: File) {
  remove_key(edit @root, (file.tags.taken, id))
}

fn summary_of(id: FileId, file: File, policy: Policy) -> Summary {
  time = policy.distance_weight * file.tags.taken.seconds()
  var summary = Summary {}
  if file.is_full_survey() { summary.surveys = (time, time) }
  if file.can_shed() {
    base = policy.base_value(file.tags, file.layers.size - 1)
    summary.lowest = Candidate { value: base + policy.max_distance_credit(), id }
    if file.is_full_survey() {
      summary.needs_both = Candidate { value: base, id }
    } else {
      summary.needs_earlier = Candidate { value: base + time, id }
      summary.needs_later = Candidate { value: base - time, id }
    }
  }

  summary
}

// Sums up two stretches of time, one after the other.
fn join(early: Summary, late: Summary) -> Summary {
  var both = Summary {
    surveys: early.surveys else late.surveys,
    lowest: lower(early.lowest, late.lowest),
    needs_earlier: early.needs_earlier,
    needs_later: late.needs_later,
  }

  if early.surveys is some((first, last)) {
    both.lowest = lower(both.lowest, plus(late.needs_earlier, -last))
    both.needs_later = lower(both.needs_later, plus(late.needs_both, -last))
    if late.surveys is some((_, very_last)) { both.surveys = (first, very_last) }
  } else {
    both.needs_both = late.needs_both
    both.needs_earlier = lower(both.needs_earlier, late.needs_earlier)
  }

  if late.surveys is some((first, _)) {
    both.lowest = lower(both.lowest, plus(early.needs_later, first))
    both.needs_earlier = lower(both.needs_earlier, plus(early.needs_both, first))
  } else {
    both.needs_both = early.needs_both
    both.needs_later = lower(both.needs_later, early.needs_later)
  }

  both
}

fn lower(a: Candidate?, b: Candidate?) -> Candidate? {
  x = a else return b
  y = b else return a
  if (x.value, x.id) < (y.value, y.id) { x } else { y }
}

fn plus(candidate: Candidate?, amount: Int) -> Candidate? {
  candidate.map(found => Candidate { ..found, value: found.value + amount })
}

fn put(edit tree: Tree, key: Key, own: Summary) {
  edit node = tree else {
    tree = Box.of(Node { key, own, subtree: own })
    return
  }

  if key < node.key {
    put(edit node.left, key, own)
  } else if key > node.key {
    put(edit node.right, key, own)
  } else {
    node.own = own
  }

  rebalance(edit node)
}

fn remove_key(edit tree: Tree, key: Key) {
  edit node = tree else return
  if key < node.key {
    remove_key(edit node.left, key)
  } else if key > node.key {
    remove_key(edit node.right, key)
  } else if pop_first(edit node.right) is some(next) {
    node.key = next.key
    node.own = next.own
  } else {
    rest = node.left.take()
    tree = rest
    return
  }

  rebalance(edit node)
}

fn pop_first(edit tree: Tree) -> Tree {
  edit node = tree else return none
  if node.left is none {
    rest = node.right.take()
    return replace(edit tree, rest)
  }

  first = pop_first(edit node.left)
  rebalance(edit node)
  first
}

fn height(tree: Tree) -> Int { tree?.height else 0 }

// Positive if the left side is taller.
fn Node.lean(self) -> Int { height(@left) - height(@right) }

// Works out the height and the summary again, after a change at or below this node.
fn Node.refresh(edit self) {
  @height = 1 + max(height(@left), height(@right))
  var summary = @own
  if @left is some(left) { summary = join(left.subtree, summary) }
  if @right is some(right) { summary = join(summary, right.subtree) }
  @subtree = summary
}

fn rebalance(edit node: Box<Node>) {
  lean = node.lean()
  if lean > 1 {
    if edit node.left is some(left) and left.lean() < 0 { rotate_left(edit left) }
    rotate_right(edit node)
  } else if lean < -1 {
    if edit node.right is some(right) and right.lean() > 0 { rotate_right(edit right) }
    rotate_left(edit node)
  } else {
    node.refresh()
  }
}

fn rotate_left(edit top: Box<Node>) {
  risen = top.right.take() else panic("the taller side has a node")
  var sunk = replace(edit top, risen)
  sunk.right = top.left.take()
  sunk.refresh()
  top.left = sunk
  top.refresh()
}

fn rotate_right(edit top: Box<Node>) {
  risen = top.left.take() else panic("the taller side has a node")
  var sunk = replace(edit top, risen)
  sunk.left = top.right.take()
  sunk.refresh()
  top.right = sunk
  top.refresh()
}
