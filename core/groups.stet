// Many short lists that are kept in one, and are built on several threads.

import parallel
import ./batch { Batch }

// Group k is `items[bounds[k]..bounds[k + 1]]`.
pub data Groups<T: Plain> { items: List<T>, bounds: List<Int> }

pub inline fn Groups.group(self, k: Int) -> [T] { @items[@bounds[k]..@bounds[k + 1]] }

// A thread joins this many groups at a time.
const joining_portion = 1 << 10

// Adds each of `more`'s groups to the end of the same one here, and has `arrange` put those that
// grew in order. `blank` is as for `into_groups`.
pub inline fn Groups.joined(
  self,
  more: Groups<T>,
  blank: T,
  arrange: pure fn(Int, edit [T]),
) -> Groups<T> {
  require more.bounds.size == @bounds.size

  count = @bounds.size - 1
  bounds = parallel.filled_by(count + 1, k => @bounds[k] + more.bounds[k])
  firsts =
    List.filled_by(count.ceil_div(joining_portion) + 1, part => min(part * joining_portion, count))
  var items = List.filled(bounds[count], blank)
  parallel.parts(edit items, firsts.map(k => bounds[k]), (part, edit out) => {
    for k in firsts[part]..firsts[part + 1] {
      (own, added, start) = (@group(k), more.group(k), bounds[k] - bounds[firsts[part]])
      edit group = out[start..start + own.size + added.size]
      for at, item in own { group[at] = item }
      for at, item in added { group[own.size + at] = item }
      if not added.is_empty() { arrange(k, edit group) }
    }
  })

  Groups { items, bounds }
}

data Entry<T: Plain> { group: Int, item: T }

// Items that are on their way to their groups. They're first put in blocks of 2^bits groups.
pub type Pile<T: Plain> {
  pub readonly group_count: Size,
  bits: Int,
  batches: List<Batch<Entry<T>>> = [],
  waiting: List<Entry<T>> = [],
}

const most_blocks = 1024

// This many items are gathered before they're put in blocks, while they're still in the cache.
const batch_size = 1 << 15

pub fn Pile.new(group_count: Size) -> Pile<T> {
  Pile { group_count, bits: (group_count / most_blocks).bit_width() }
}

fn Pile.block_count(self) -> Size { @group_count.ceil_div(1 << @bits) }

pub inline fn Pile.add(edit self, group: Int, item: T) {
  require 0 <= group < @group_count

  @waiting.push(Entry { group, item })
  if @waiting.size == batch_size { @sort_waiting() }
}

fn Pile.sort_waiting(edit self) {
  blocks = @waiting.map(entry => u16(entry.group >> @bits))
  @batches.push(Batch.of(@waiting, blocks, @block_count()))
  @waiting.clear()
}

// Calls `add` for each number in `0..count`. A thread takes `portion` of them at a time.
pub fn Pile.add_each(edit self, count: Size, portion: Size, add: pure fn(Int, edit Pile<T>)) {
  require portion > 0

  piles = parallel.filled_by(count.ceil_div(portion), part => {
    var pile = Pile<T>.new(@group_count)
    for k in part * portion..min((part + 1) * portion, count) { add(k, edit pile) }

    // A batch has a cost for each block, so a few items are left to join others.
    if pile.waiting.size >= most_blocks { pile.sort_waiting() }
    pile.waiting.shrink_to_fit()
    pile
  })

  for pile in take piles {
    for entry in pile.waiting { @add(entry.group, entry.item) }
    @batches.append(take pile.batches)
  }
}

// Puts the items in their groups, and has `arrange` put each group in order. `blank` fills the list
// at first. If it's all zeros, that's fresh memory that only the threads ever write to.
pub inline fn Pile.into_groups(take self, blank: T, arrange: pure fn(Int, edit [T])) -> Groups<T> {
  @sort_waiting()
  block_bounds = batch.collected_bounds(@batches, @block_count())
  var items = List.filled(block_bounds[@block_count()], blank)
  ends = parallel.map_parts(edit items, block_bounds, (block, edit part) => {
    @write_block(block, arrange, edit part)
  })

  var bounds = List.filled(@group_count + 1, 0)
  bounds[1..].parallel_chunks(1 << @bits, (start, edit chunk) => {
    block = start >> @bits
    for k, end in ends[block] { chunk[k] = block_bounds[block] + end }
  })

  Groups { items, bounds }
}

// Returns where each of the block's groups ends in `out`.
fn Pile.write_block(self, block: Int, arrange: pure fn(Int, edit [T]), edit out: [T]) -> List<Int> {
  first = block << @bits
  entries = batch.collect(@batches, block)
  var next = List.filled(min(1 << @bits, @group_count - first), 0), total = 0
  for entry in entries { next[entry.group - first] += 1 }
  for edit count in next { (count, total) = (total, total + count) }
  for entry in entries {
    out[next[entry.group - first]] = entry.item
    next[entry.group - first] += 1
  }

  var start = 0
  for k, end in next {
    arrange(first + k, edit out[start..end])
    start = end
  }

  next
}
