// Finds the lowest-valued layer at once, and takes O(log n) time for any change.
//
// Files are kept in an AVL tree by time, and each node has a summary of the files below it.

import ./file { File, FileId }
import ./policy { Policy }
import ./summary { Summary, join, summary_of }

type Key = (Moment, FileId)
type Tree = Box<Node>?

type Node {
  key: Key,
  own: Summary,
  subtree: Summary,
  height: Int = 1,
  left: Tree = none,
  right: Tree = none,
}

// It only holds the files that can shed or are full surveys.
pub type Ranking { policy: Policy, root: Tree = none }

pub fn Ranking.new(policy: Policy) -> Ranking { Ranking { policy } }

// Returns the file whose finest layer has the lowest value, among those that can shed.
pub fn Ranking.lowest(self) -> FileId? { @root?.subtree.lowest_id() }

// Adds a file, or takes note of a change to it. Its `taken` mustn't have changed.
pub fn Ranking.update(edit self, id: FileId, file: File) {
  if file.can_shed() or file.is_full_survey() {
    put(edit @root, (file.tags.taken, id), summary_of(id, file, @policy))
  } else {
    @remove(id, file)
  }
}

pub fn Ranking.remove(edit self, id: FileId, file: File) {
  remove_key(edit @root, (file.tags.taken, id))
}

fn put(edit tree: Tree, key: Key, own: Summary) {
  edit node = tree else {
    tree = Box.of(Node { key, own, subtree: own })
    return
  }

  if key < node.key {
    put(edit node.left, key, own)
  } else if key > node.key {
    put(edit node.right, key, own)
  } else {
    node.own = own
  }

  rebalance(edit node)
}

fn remove_key(edit tree: Tree, key: Key) {
  edit node = tree else return
  if key < node.key {
    remove_key(edit node.left, key)
  } else if key > node.key {
    remove_key(edit node.right, key)
  } else if pop_first(edit node.right) is some(next) {
    node.key = next.key
    node.own = next.own
  } else {
    rest = node.left.take()
    tree = rest
    return
  }

  rebalance(edit node)
}

fn pop_first(edit tree: Tree) -> Tree {
  edit node = tree else return none
  if node.left is none {
    rest = node.right.take()
    return replace(edit tree, rest)
  }

  first = pop_first(edit node.left)
  rebalance(edit node)
  first
}

fn height(tree: Tree) -> Int { tree?.height else 0 }

// Positive if the left side is taller.
fn Node.lean(self) -> Int { height(@left) - height(@right) }

// Works out the height and the summary again, after a change at or below this node.
fn Node.refresh(edit self) {
  @height = 1 + max(height(@left), height(@right))
  var summary = @own
  if @left is some(left) { summary = join(left.subtree, summary) }
  if @right is some(right) { summary = join(summary, right.subtree) }
  @subtree = summary
}

fn rebalance(edit node: Box<Node>) {
  lean = node.lean()
  if lean > 1 {
    if edit node.left is some(left) and left.lean() < 0 { rotate_left(edit left) }
    rotate_right(edit node)
  } else if lean < -1 {
    if edit node.right is some(right) and right.lean() > 0 { rotate_right(edit right) }
    rotate_left(edit node)
  } else {
    node.refresh()
  }
}

fn rotate_left(edit top: Box<Node>) {
  risen = top.right.take() else panic("the taller side has a node")
  var sunk = replace(edit top, risen)
  sunk.right = top.left.take()
  sunk.refresh()
  top.left = sunk
  top.refresh()
}

fn rotate_right(edit top: Box<Node>) {
  risen = top.left.take() else panic("the taller side has a node")
  var sunk = replace(edit top, risen)
  sunk.left = top.right.take()
  sunk.refresh()
  top.right = sunk
  top.refresh()
}
