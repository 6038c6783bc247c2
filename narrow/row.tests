fn counting(size: Size) -> List<Int> { List.filled_by(size, i => 100 + i) }

test "a slide reads on into the second row" (first: Ints, second: Ints, start: Lane) {
  expect slide(first, second, start)[..] == (first.list() + second.list())[start..start + 8]
}

test "a load is padded past the end" {
  items = counting(each(8, 9, 20))
  at = each(0..30)
  expect load(items, at, -1) == row(k => items.get(at + k) else -1)
}

test "a store keeps what's before it, and stops at the end" {
  size = each(8, 9, 20)
  at = each(0..size)
  var items = counting(size)
  store(edit items, at, row(k => Int(k)))
  expect items == List.filled_by(size, i => if at <= i < at + 8 { i - at } else { 100 + i })
}

test "runs come back as a row for each of their places" (starts: [u8; 8]) {
  found = load_runs(counting(259), k => starts[k])
  for i in 0..4 { expect found[i] == row(k => 100 + Int(starts[k]) + i) }
}

test "lanes are counted" (flags: [Bool; 8]) {
  expect count(k => flags[k]) == flags.count(flag => flag)
}

test "a search finds the last lane that's no greater" (items: [i8; 8], values: [i8; 8]) {
  sorted = items.sorted()
  found = search(row(k => Int(sorted[k])), row(k => Int(values[k])))
  for k in 0..8 {
    expect found[k] == (sorted.find_last_where(item => item <= values[k]) else 0)
  }
}
