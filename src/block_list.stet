// A list that's kept in short blocks, so that an insertion only has to move the items of one.

// Longer blocks have more items to move, and shorter ones leave more blocks to renumber.
const max_block_size = 256

// `starts` has the position of each block's first item. `items` is the plain list, for claims.
pub type BlockList<T> {
  blocks: List<List<T>>,
  starts: List<Int>,
  pub readonly size: Int,
  pub readonly items: ProofOnly<List<T>>,
}
  claim @size == @items.size and are_blocks_of(@items, @blocks, @starts)

spec fn are_blocks_of<T: Exact>(items: [T], blocks: [List<T>], starts: [Int]) -> Bool {
  opaque
  blocks.size > 0
    and starts.size == blocks.size
    and starts[0] == 0
    and starts[blocks.size - 1] + blocks[blocks.size - 1].size == items.size
    and (every b in 1..blocks.size { starts[b - 1] + blocks[b - 1].size == starts[b] })
    and (every later in 0..blocks.size {
      every b in 0..later { starts[b] + blocks[b].size <= starts[later] }
    })
    and every b, block in blocks {
      starts[b] >= 0
        and starts[b] + block.size <= items.size
        and every i, item in block { identical(item, items[starts[b] + i]) }
    }
}

pub fn BlockList.new<T>() -> BlockList<T> {
  claim result.size == 0

  BlockList { blocks: [[]], starts: [0], size: 0, items: proof_only([]) }
}

// The last block also has the position just after the last item.
fn BlockList.block_of(self, at: Int) -> Int {
  require 0 <= at <= @size

  claim 0 <= result < @blocks.size and @starts.size == @blocks.size and @starts[result] <= at
  claim at < @starts[result] + @blocks[result].size or (at == @size and result == @blocks.size - 1)
  claim at == @size or identical(@blocks[result][at - @starts[result]], @items[at])

  @starts.partition_point(start => start <= at) - 1
}

pub fn BlockList.item(self, at: Int) -> read T {
  require 0 <= at < @size

  claim identical(result, @items[at])

  block = @block_of(at)
  @blocks[block][at - @starts[block]]
}

// Finds where the items stop passing the test, given that those that pass come first.
pub fn BlockList.partition_point(self, passes: fn(T) -> Bool) -> Int {
  claim 0 <= result <= @size
  claim result == 0 or passes(@items[result - 1])
  claim result == @size or not passes(@items[result])

  var low = 0, high = @size
  while low < high {
    invariant 0 <= low <= high <= @size
    invariant low == 0 or passes(@items[low - 1])
    invariant high == @size or not passes(@items[high])
    decreases high - low

    middle = low + (high - low) / 2
    if passes(@item(middle)) { low = middle + 1 } else { high = middle }
  }

  low
}

// It has no claims, so that a caller's proof follows `change` to the item.
pub fn BlockList.change(edit self, at: Int, change: fn(edit T)) {
  require 0 <= at < @size

  block = @block_of(at)
  offset = at - @starts[block]
  change(edit @blocks[block][offset])
  @items = proof_only(@items[..at] + [@blocks[block][offset]] + @items[at + 1..])
}

pub fn BlockList.insert(edit self, at: Int, take item: T) {
  require 0 <= at <= @size

  claim @size == old @size + 1 and identical(@items[at], item)
  claim every i, each in @items {
    i == at or identical(each, (old @items)[if i < at { i } else { i - 1 }])
  }

  block = @block_of(at)
  @items = proof_only(@items[..at] + [item] + @items[at..])
  @blocks[block].insert(at - @starts[block], item)
  for later in block + 1..@starts.size {
    invariant @starts.size == old @starts.size and every b, start in @starts {
      start == (old @starts)[b] + if block < b < later { 1 } else { 0 }
    }

    @starts[later] += 1
  }

  @size += 1
  if @blocks[block].size > max_block_size { @halve(block) }
}

fn BlockList.halve(edit self, block: Int) {
  proved require 0 <= block < @blocks.size

  claim identical(@items, old @items)

  half = @blocks[block].size / 2
  rest = @blocks[block].split_off(half)
  @blocks.insert(block + 1, rest)
  @starts.insert(block + 1, @starts[block] + half)
}
