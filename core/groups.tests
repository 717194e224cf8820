import random

fn expect_grouped(group_count: Size, groups_of_items: [Int], portion: Size) {
  var pile = Pile<Int>.new(group_count)
  pile.add_each(groups_of_items.size, portion, (k, edit part) => part.add(groups_of_items[k], k))
  found = pile.into_groups(0, (group, edit items) => {
    items.sort_by(item => if group % 2 == 0 { item } else { -item })
  })

  var expected = List.filled(group_count, List<Int>())
  for item, group in groups_of_items { expected[group].push(item) }
  for k, items in expected {
    expect found.group(k) == if k % 2 == 0 { items } else { items.reversed() }
  }

  expect found.items.size == groups_of_items.size
}

test "there may be no groups, or nothing in them" { expect_grouped(each(0, 1, 5000), [], 1) }

test "each item gets to its group, which is then arranged" (count: u16, portion: u8, seed: Int) {
  var rng = random.new(seed)
  group_count = Int(count) % 5000 + 1
  expect_grouped(group_count, List.filled_by(300, _ => rng.below(group_count)), Int(portion) + 1)
}

test "no item is lost when they fill several batches" {
  group_count = each(3, most_blocks - 1, most_blocks, 4 * most_blocks + 1)
  groups_of_items = List.filled_by(2 * batch_size + 5, k => k * 7 % group_count)
  expect_grouped(group_count, groups_of_items, each(100, 3000, 3 * batch_size))
}

fn groups_of(lists: [List<Int>]) -> Groups<Int> {
  var bounds: List<Int> = [0]
  for k, list in lists { bounds.push(bounds[k] + list.size) }
  Groups { items: lists.flat_map(list => list), bounds }
}

test "joined groups have the items of both, and are arranged if they grew" {
  count = each(0, 1, joining_portion, 2 * joining_portion + 1)
  own = List.filled_by(count, k => List.filled_by(k % 3, at => k + at))
  added = List.filled_by(count, k => List.filled(k % 4, -k))
  found = groups_of(own).joined(groups_of(added), 0, (_, edit items) => items.reverse())
  expect found == groups_of(List.filled_by(count, k => {
    if added[k].is_empty() { own[k] } else { (own[k] + added[k]).reversed() }
  }))
}
