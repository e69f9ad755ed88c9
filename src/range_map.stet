// A map from ranges, which finds those that overlap a range without looking at the rest.
import splitmix
import ./key_range { KeyRange }

// A treap: it's sorted by range, and a node's priority is above its children's. The priorities are
// scrambled, which keeps it shallow.
type Tree = empty | node(Node)

// `hull` spans the ranges in the node and below it, so a search that misses it can skip them all.
data Node { range: KeyRange, priority: u64, hull: KeyRange, left: Tree, right: Tree }

// Call this whenever a node's children have changed.
fn Node.with_new_hull(take self) -> Tree {
  var hull = @range
  if @left is :node(child) { hull.widen_to(child.hull) }
  if @right is :node(child) { hull.widen_to(child.hull) }
  :node(Node { ..self, hull })
}

// Returns the ranges that come before this one, and those that come after it.
fn Tree.split(take self, range: KeyRange) -> (Tree, Tree) {
  :node(node) = take self else return (:empty, :empty)
  if node.range == range { return (node.left, node.right) }
  if node.range < range {
    (before, after) = node.right.split(range)
    (Node { ..node, right: before }.with_new_hull(), after)
  } else {
    (before, after) = node.left.split(range)
    (before, Node { ..node, left: after }.with_new_hull())
  }
}

fn join(take before: Tree, take after: Tree) -> Tree {
  :node(low) = take before else return after
  :node(high) = take after else return :node(low)
  if low.priority > high.priority {
    right = join(take low.right, :node(high))
    Node { ..low, right }.with_new_hull()
  } else {
    left = join(:node(low), take high.left)
    Node { ..high, left }.with_new_hull()
  }
}

pub type RangeMap<V> { values: Map<KeyRange, V>, tree: Tree = :empty, seed: u64 = 0 }

pub fn RangeMap.new<V>() -> RangeMap<V> { RangeMap { values: Map() } }

pub fn RangeMap.is_empty<V>(self) -> Bool { @values.is_empty() }

pub fn RangeMap.ranges<V>(self) -> List<KeyRange> { @values.keys() }

pub fn RangeMap.get<V>(self, range: KeyRange) -> edit V? { @values.get(range) }

pub fn RangeMap.get_or_insert<V>(edit self, range: KeyRange, take value: V) -> edit V {
  if not @values.has(range) {
    priority = splitmix.next(edit @seed)
    node = Node { range, priority, hull: range, left: :empty, right: :empty }
    (before, after) = replace(edit @tree, :empty).split(range)
    @tree = join(join(before, :node(node)), after)
  }

  @values.get_or_insert(range, value)
}

pub fn RangeMap.remove<V>(edit self, range: KeyRange) {
  _ = @values.swap_remove(range)
  (before, after) = replace(edit @tree, :empty).split(range)
  @tree = join(before, after)
}

// The entries that overlap the wanted range, in no particular order.
pub fn RangeMap.search<V>(self, take wanted: KeyRange) -> Search<V> {
  Search { map: self, wanted, pending: [@tree] }
}

// The entries that have the key. An empty map answers without allocating.
pub fn RangeMap.at<V>(self, key: Str) -> Search<V> {
  from self

  if @is_empty() {
    return Search { map: self, wanted: KeyRange { start: [], end: [] }, pending: [] }
  }

  @search(KeyRange.only(key))
}

// The ranges that overlap the wanted one, in order.
pub fn RangeMap.overlaps<V>(self, wanted: KeyRange) -> List<KeyRange> {
  var ranges = List<KeyRange>()
  for entry in @search(wanted) { ranges.push(entry.range) }

  ranges.sort()
  ranges
}

pub data Entry<V> { range: read KeyRange, value: read V }

pub type Search<V> { map: read RangeMap<V>, wanted: KeyRange, pending: List<read Tree> }

pub Search<V> is Iterator {
  fn next(edit self) -> Entry<V>? {
    while @pending.pop() is some(tree) {
      :node(node) = tree else continue
      if not node.hull.overlaps(@wanted) { continue }
      @pending.push(node.left)
      @pending.push(node.right)
      if node.range.overlaps(@wanted) {
        return Entry { range: node.range, value: @map.values[node.range] }
      }
    }

    none
  }
}
