test "a bucket has its items from every batch, in order" (lists: List<List<u8>>) {
  batches = lists.map(items => Batch<u8>.of(items, items.map(item => u16(item % 5)), 5))
  bounds = collected_bounds(batches, 5)
  for k in 0..5 {
    expect collect(batches, k) == lists.flatten().filter(item => item % 5 == k)
    expect bounds[k + 1] == lists.flatten().count(item => item % 5 <= k)
  }
}

test "the last segment is in the last block" {
  size = each(1, 16, 17, 32_768, 32_769, 8_000_000, 1 << 32)
  blocks = Blocks.of(size)
  last = u32(size - 1)
  expect blocks.holding(last) == blocks.count - 1 < most_blocks
  expect ((blocks.count - 1) << blocks.bits) + blocks.place_of(last) == last
}
