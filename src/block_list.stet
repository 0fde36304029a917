// A list that's kept in short blocks, so that an insertion only has to move the items of one.

// Longer blocks have more items to move, and shorter ones leave more blocks to renumber.
const max_block_size = 256

// Each block's first item has the position that's beside it in `starts`.
pub type BlockList<T> {
  blocks: List<List<T>>,
  starts: List<Int>,
  pub readonly size: Int,
  pub readonly items: ProofOnly<List<T>>,
}

pub fn BlockList.new<T>() -> BlockList<T> {
  BlockList { blocks: [[]], starts: [0], size: 0, items: proof_only([]) }
}

fn BlockList.block_of(self, at: Int) -> Int { @starts.partition_point(start => start <= at) - 1 }

pub fn BlockList.item(self, at: Int) -> read T {
  require 0 <= at < @size

  block = @block_of(at)
  @blocks[block][at - @starts[block]]
}

// Finds where the items stop passing the test, given that those that pass come first.
pub fn BlockList.partition_point(self, passes: fn(T) -> Bool) -> Int {
  var low = 0, high = @size
  while low < high {
    middle = low + (high - low) / 2
    if passes(@item(middle)) { low = middle + 1 } else { high = middle }
  }

  low
}

pub fn BlockList.change(edit self, at: Int, change: fn(edit T)) {
  require 0 <= at < @size

  block = @block_of(at)
  change(edit @blocks[block][at - @starts[block]])
}

pub fn BlockList.insert(edit self, at: Int, take item: T) {
  require 0 <= at <= @size

  block = @block_of(at)
  @blocks[block].insert(at - @starts[block], item)
  for later in block + 1..@starts.size { @starts[later] += 1 }
  @size += 1
  if @blocks[block].size > max_block_size { @halve(block) }
}

fn BlockList.halve(edit self, block: Int) {
  half = @blocks[block].size / 2
  rest = @blocks[block].split_off(half)
  @blocks.insert(block + 1, rest)
  @starts.insert(block + 1, @starts[block] + half)
}
