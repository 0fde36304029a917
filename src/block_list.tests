import random

type Place = first | last | anywhere

test "it holds what a plain list would, through many splits of its blocks" {
  place = each(Place.all)
  var rng = random.new(1), list = BlockList<Int>(), plain = List<Int>()
  for item in 0..8 * max_block_size {
    at = match place {
      :first => 0
      :last => plain.size
      :anywhere => rng.below(plain.size + 1)
    }

    list.insert(at, item)
    plain.insert(at, item)
    changed = rng.below(plain.size)
    list.change(changed, (edit each) => each = -each)
    plain[changed] = -plain[changed]
  }

  expect List.filled_by(list.size, at => list.item(at)) == plain
  expect list.blocks.all(block => block.size <= max_block_size)
}

test "a search finds where the items stop passing" {
  var list = BlockList<Int>()
  for item in 0..each(0, 1, 3 * max_block_size) { list.insert(item, item) }
  for limit in 0..=list.size { expect list.partition_point(item => item < limit) == limit }
}
