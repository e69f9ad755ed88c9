// A map from ranges, which finds those that overlap a range without looking at the rest.
import splitmix
import ./key_range { KeyRange }

// A treap: it's sorted by range, and a node's priority is above its children's. The priorities are
// scrambled, which keeps it shallow.
type Tree = empty | node(Node)

// `hull` spans the ranges in the node and below it, so a search that misses it can skip them all.
type Node { range: KeyRange, priority: u64, hull: KeyRange, left: Tree, right: Tree }
  claim @hull.includes(@range)
  claim every range: KeyRange {
    if @left.has(range) or @right.has(range) { @hull.includes(range) }
  }

spec fn Tree.has(self, range: KeyRange) -> Bool {
  self is :node(node) and (node.range == range or node.left.has(range) or node.right.has(range))
}

fn branch(take range: KeyRange, priority: u64, take left: Tree, take right: Tree) -> Tree {
  claim every other: KeyRange {
    result.has(other) == (other == old range or (old left).has(other) or (old right).has(other))
  }

  var hull = range
  if left is :node(child) { hull.widen_to(child.hull) }
  if right is :node(child) { hull.widen_to(child.hull) }
  :node(Node { range, priority, hull, left, right })
}

// Returns the ranges that come before this one, and those that come after it.
fn Tree.split(take self, at: KeyRange) -> (Tree, Tree) {
  claim every other: KeyRange {
    if other != at and (old self).has(other) { result.0.has(other) or result.1.has(other) }
  }

  :node(Node { range, priority, left, right, .. }) = take self else return (:empty, :empty)
  if range == at { return (left, right) }
  if range < at {
    (before, after) = right.split(at)
    (branch(range, priority, left, before), after)
  } else {
    (before, after) = left.split(at)
    (before, branch(range, priority, after, right))
  }
}

fn join(take before: Tree, take after: Tree) -> Tree {
  claim every range: KeyRange {
    result.has(range) == ((old before).has(range) or (old after).has(range))
  }

  :node(low) = take before else return after
  :node(high) = take after else return :node(low)
  if low.priority > high.priority {
    branch(take low.range, low.priority, take low.left, join(take low.right, :node(high)))
  } else {
    branch(take high.range, high.priority, join(:node(low), take high.left), take high.right)
  }
}

pub type RangeMap<V> { values: Map<KeyRange, V>, tree: Tree = :empty, seed: u64 = 0 }
  claim every range, _ in @values { @tree.has(range) }

pub fn RangeMap.new<V>() -> RangeMap<V> { RangeMap { values: Map() } }

pub fn RangeMap.is_empty<V>(self) -> Bool { @values.is_empty() }

pub fn RangeMap.ranges<V>(self) -> List<KeyRange> { @values.keys() }

pub spec fn RangeMap.has<V>(self, range: KeyRange) -> Bool { @values.has(range) }

pub fn RangeMap.get<V>(self, range: KeyRange) -> edit V? { @values.get(range) }

pub fn RangeMap.get_or_insert<V>(edit self, range: KeyRange, take value: V) -> edit V {
  if not @values.has(range) {
    leaf = branch(range, splitmix.next(edit @seed), :empty, :empty)
    (before, after) = replace(edit @tree, :empty).split(range)
    @tree = join(join(before, leaf), after)
  }

  @values.get_or_insert(range, value)
}

pub fn RangeMap.remove<V>(edit self, range: KeyRange) {
  _ = @values.swap_remove(range)
  (before, after) = replace(edit @tree, :empty).split(range)
  @tree = join(before, after)
}

// The entries that overlap the wanted range, in no particular order.
pub fn RangeMap.search<V>(self, take wanted: KeyRange) -> Search<V> {
  Search { map: self, wanted, pending: [@tree] }
}

// The entries that have the key. An empty map answers without allocating.
pub fn RangeMap.at<V>(self, key: Str) -> Search<V> {
  from self
  claim identical(result.map, self)
  claim every range: KeyRange {
    if @has(range) and range.has(key) { result.will_find(range) }
  }

  claim every range: KeyRange {
    if range.overlaps(result.wanted) { range.has(key) }
  }

  if @is_empty() {
    return Search { map: self, wanted: KeyRange { start: [], end: [] }, pending: [] }
  }

  @search(KeyRange.only(key))
}

// The ranges that overlap the wanted one, in order.
pub fn RangeMap.overlaps<V>(self, wanted: KeyRange) -> List<KeyRange> {
  claim every range in result { @has(range) and range.overlaps(wanted) }

  var ranges = List<KeyRange>()
  for entry in @search(wanted) { ranges.push(entry.range) }

  ranges.sort()
  ranges
}

pub data Entry<V> { range: read KeyRange, value: read V }

pub type Search<V> {
  pub readonly map: read RangeMap<V>,
  pub readonly wanted: KeyRange,
  pending: List<read Tree>,
}

pub spec fn Search.will_find<V>(self, range: KeyRange) -> Bool {
  range.overlaps(@wanted) and any tree in @pending { tree.has(range) }
}

pub Search<V> is Iterator {
  fn next(edit self) -> Entry<V>? {
    claim identical(@map, old @map) and @wanted == old @wanted
    claim if result is some(entry) {
      entry.range.overlaps(@wanted)
        and @map.get(entry.range) is some(value)
        and identical(value, entry.value)
    }

    claim every range: KeyRange {
      if (old self).will_find(range) {
        @will_find(range) or (result is some(entry) and entry.range == range)
      }
    }

    while @pending.pop() is some(tree) {
      invariant every range: KeyRange {
        if (old self).will_find(range) { @will_find(range) }
      }

      :node(node) = tree else continue
      if not node.hull.overlaps(@wanted) { continue }
      @pending.push(node.left)
      @pending.push(node.right)
      if node.range.overlaps(@wanted) {
        return Entry { range: node.range, value: @map.values[node.range] }
      }
    }

    none
  }
}
