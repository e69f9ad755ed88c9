import random

fn random_range(edit rng: random.Rng) -> KeyRange {
  start = 100 + rng.below(40)
  match rng.below(4) {
    0 => KeyRange.only("{start}")
    1 => KeyRange.with_prefix("{start / 10}")
    else => KeyRange.between("{start}", "{start + 1 + rng.below(12)}")
  }
}

test "a search finds just the entries that overlap, whatever was added and removed" (seed: u32) {
  var rng = random.new(seed), map = RangeMap.new<Int>(), model = Map<KeyRange, Int>()
  for step in 0..200 {
    range = random_range(edit rng)
    if rng.below(3) == 0 {
      map.remove(range)
      model.swap_remove(range)
    } else {
      expect map.get_or_insert(range, step) == model.get_or_insert(range, step)
    }

    wanted = random_range(edit rng)
    expect map.overlaps(wanted) == model.keys().filter(other => other.overlaps(wanted)).sorted()
    key = "{100 + rng.below(50)}"
    expect map.at(key).any(entry => entry.value % 7 == 0)
      == model.any((other, value) => other.has(key) and value % 7 == 0)
  }
}

test "a search is quick among many ranges that were added in order, though one spans them all" {
  set_time_limit(60s)
  var map = RangeMap.new<Int>()
  _ = map.get_or_insert(KeyRange.with_prefix("1"), 0)
  for number in 100_000..130_000 {
    range = KeyRange.with_prefix("{number}")
    _ = map.get_or_insert(range, number)
    expect map.overlaps(range).size == 2
  }
}
