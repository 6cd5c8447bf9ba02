// A set that keeps its keys in ascending order. The `sorted` package isn't used, since its `put`
// isn't proved free of panics, and this package promises to have none.

import ./budget { Budget, OverBudget }

// The keys are split into blocks, so that a change moves few of them.
pub type OrderedSet<K: Ordered + Plain> { blocks: List<List<K>> }
  claim every block in @blocks { block.size > 0 and is_rising(block) }
  claim every later in 0..@blocks.size {
    every earlier in 0..later { last_of(@blocks[earlier]) < @blocks[later][0] }
  }

const max_block_size = 256

// Where the blocks end depends on the order of the changes, and makes no difference.
pub OrderedSet<K> is Equal {
  fn equals(self, other: OrderedSet<K>) -> Bool { @list() == other.list() }
}

pub fn OrderedSet.new() -> OrderedSet<K> {
  claim every key: K { not result.has(key) }

  OrderedSet { blocks: [] }
}

pub fn OrderedSet.is_empty(self) -> Bool {
  claim result == every key: K { not @has(key) }

  prove @blocks.is_empty() or @has(@blocks[0][0])
  @blocks.is_empty()
}

pub fn OrderedSet.add(edit self, key: K) {
  claim every other: K { @has(other) == ((old self).has(other) or other == key) }

  if @blocks.is_empty() { return @blocks.push([key]) }

  at = min(@block_for(key), @blocks.size - 1)
  insert(edit @blocks[at], key)
  if @blocks[at].size > max_block_size { @split(at) }
}

pub fn OrderedSet.remove(edit self, key: K) {
  claim every other: K { @has(other) == ((old self).has(other) and other != key) }

  at = @block_for(key)
  if at == @blocks.size { return }

  place = place_for(@blocks[at], key)
  if @blocks[at][place] != key { return }
  if @blocks[at].size == 1 {
    remove_at(edit @blocks, at)
  } else {
    remove_at(edit @blocks[at], place)
  }
}

// Returns the least key that's at least this one.
pub fn OrderedSet.first_from(self, start: K) -> K? {
  claim if result is some(first) { @has(first) and start <= first }
  claim every key: K {
    if @has(key) and start <= key { result is some(first) and first <= key }
  }

  block = try @blocks.get(@block_for(start))
  block[place_for(block, start)]
}

pub fn OrderedSet.last(self) -> K? {
  claim if result is some(last) { @has(last) }
  claim every key: K {
    if @has(key) { result is some(last) and key <= last }
  }

  last_of(try @blocks.last())
}

// Returns the keys from `low` to `high`, both included, and spends a step on each.
pub fn OrderedSet.between(self, low: K, high: K, edit budget: Budget) -> List<K> fails OverBudget {
  claim if succeeds {
    every key: K { result.has(key) == (@has(key) and low <= key <= high) }
  }

  var keys = List<K>()
  for at in @block_for(low)..@blocks.size {
    invariant every key: K {
      keys.has(key) == (low <= key <= high and any done in 0..at { @blocks[done].has(key) })
    }

    block = @blocks[at]
    if block[0] > high { break }
    part = part_between(block, low, high)
    budget.spend(part.size)
    keys.extend(part)
  }

  keys
}

// Returns all the keys, in ascending order.
pub fn OrderedSet.list(self) -> List<K> {
  claim every key: K { result.has(key) == @has(key) }
  claim is_rising(result)

  var keys = List<K>()
  for at, block in @blocks {
    invariant every key: K {
      keys.has(key) == any done in 0..at { @blocks[done].has(key) }
    }

    keys.extend(block)
  }

  keys
}

// Returns the position of the first block that reaches this key, or the number of blocks.
fn OrderedSet.block_for(self, key: K) -> Size {
  claim result <= @blocks.size
  claim every at, block in @blocks { (at < result) == (last_of(block) < key) }

  @blocks.partition_point(block => last_of(block) < key)
}

fn OrderedSet.split(edit self, at: Size) {
  proved require at < @blocks.size and @blocks[at].size >= 2

  claim every key: K { @has(key) == (old self).has(key) }

  upper = @blocks[at].split_off(@blocks[at].size / 2)
  @blocks[at].shrink_to_fit()
  @blocks.insert(at + 1, upper)
}

fn last_of<K: Ordered + Plain>(block: [K]) -> K {
  proved require block.size > 0

  block[block.size - 1]
}

// Returns how many of the block's keys are less than this one.
fn place_for<K: Ordered + Plain>(block: [K], key: K) -> Size {
  proved require is_rising(block)

  claim result <= block.size
  claim every at, other in block { (at < result) == (other < key) }

  block.partition_point(other => other < key)
}

fn part_between<K: Ordered + Plain>(block: [K], low: K, high: K) -> [K] {
  proved require is_rising(block)

  claim every key: K { result.has(key) == (block.has(key) and low <= key <= high) }

  rest = block[place_for(block, low)..]
  rest[..rest.partition_point(key => key <= high)]
}

fn insert<K: Ordered + Plain>(edit block: List<K>, key: K) {
  proved require is_rising(block)

  claim is_rising(block)
  claim every other: K { block.has(other) == ((old block).has(other) or other == key) }

  place = place_for(block, key)
  if block.get(place) != key { block.insert(place, key) }
}

// A list keeps its room until it's shrunk.
fn remove_at<T: Owned>(edit items: List<T>, at: Size) {
  proved require at < items.size

  _ = items.remove(at)
  if items.size.is_power_of_two() { items.shrink_to_fit() }
}

pub spec fn OrderedSet.has(self, key: K) -> Bool {
  any block in @blocks { block.has(key) }
}

pub spec fn is_rising<K: Ordered + Exact>(keys: [K]) -> Bool {
  every later in 0..keys.size {
    every earlier in 0..later { keys[earlier] < keys[later] }
  }
}
