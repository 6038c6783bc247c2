// Rows of eight numbers. In a `simd fn`, each of these functions is a few vector instructions.

pub type Lane = Int where 0 <= it < 8
pub type Lanes = [Lane; 8]
pub type Ints = [Int; 8]
pub type Floats = [F64; 8]

pub inline fn row<T: Plain>(item: fn(Lane) -> T) -> [T; 8] {
  claim every k in 0..8 { identical(result[k], item(k)) }

  var items = [item(0); 8]
  for k in 0..8 { items[k] = item(k) }
  items
}

pub inline fn floats(ints: Ints) -> Floats { row(k => F64(ints[k])) }

pub inline fn plus(a: Floats, b: Floats) -> Floats { row(k => a[k] + b[k]) }

pub inline fn minus(a: Floats, b: Floats) -> Floats { row(k => a[k] - b[k]) }

// Unlike min and max, these have no rule for NaN or -0, so each is one instruction.
pub inline fn lesser(a: F64, b: F64) -> F64 {
  if a < b { a } else { b }
}

pub inline fn greater(a: F64, b: F64) -> F64 {
  if a > b { a } else { b }
}

// Joins two rows, and returns the eight items that start at a lane of the first.
pub inline fn slide<T: Plain>(first: [T; 8], second: [T; 8], start: Lane) -> [T; 8] {
  var items = first
  for k in 0..8 {
    items[k] = if start + k < 8 { first[start + k] } else { second[start + k - 8] }
  }

  items
}

pub inline fn pick<T: Plain>(items: [T; 8], lanes: Lanes) -> [T; 8] { row(k => items[lanes[k]]) }

// Returns the eight items from `at` on, with padding for those past the end.
pub inline fn load(items: [Int], at: Size, padding: Int) -> Ints {
  require items.size >= 8
  claim every k in 0..8 {
    result[k] == if at + k < items.size { items[at + k] } else { padding }
  }

  if at <= items.size - 8 { return row(k => items[at + k]) }
  if at >= items.size { return [padding; 8] }

  last = row(k => items[items.size - 8 + k])
  overhang = at - (items.size - 8)
  moved = pick(last, row(k => Lane(min(overhang + k, 7))))
  row(k => if overhang + k < 8 { moved[k] } else { padding })
}

// Writes a row from `at` on, and leaves out whatever would be past the end.
pub inline fn store(edit items: [Int], at: Size, values: Ints) {
  require items.size >= 8, at < items.size
  claim every i in 0..items.size {
    items[i] == if at <= i < at + 8 { values[i - at] } else { (old items)[i] }
  }

  if at <= items.size - 8 {
    for k in 0..8 { items[at + k] = values[k] }
    return
  }

  last = items.size - 8
  moved = pick(values, row(k => Lane(max(k - (at - last), 0))))
  merged = row(k => if k >= at - last { moved[k] } else { items[last + k] })
  for k in 0..8 { items[last + k] = merged[k] }
}

// Reads four items in a run for each lane, so that result[i][k] is items[start(k) + i]. Loading the
// runs whole and transposing them takes a third of the instructions of loading each item.
pub inline fn load_runs<T: Plain>(items: [T], start: fn(Lane) -> Size) -> [[T; 8]; 4] {
  (even_low, odd_low) = unzip(runs(items, start(0), start(2)), runs(items, start(1), start(3)))
  (even_high, odd_high) = unzip(runs(items, start(4), start(6)), runs(items, start(5), start(7)))
  (first, third) = unzip_pairs(even_low, even_high)
  (second, fourth) = unzip_pairs(odd_low, odd_high)
  [first, second, third, fourth]
}

inline fn runs<T: Plain>(items: [T], low: Size, high: Size) -> [T; 8] {
  require low + 4 <= items.size, high + 4 <= items.size

  var both = [items[low]; 8]
  for k in 0..4 { both[k] = items[low + k] }
  for k in 0..4 { both[k + 4] = items[high + k] }
  both
}

inline fn unzip<T: Plain>(a: [T; 8], b: [T; 8]) -> ([T; 8], [T; 8]) {
  (shuffle(a, b, [0, 8, 2, 10, 4, 12, 6, 14]), shuffle(a, b, [1, 9, 3, 11, 5, 13, 7, 15]))
}

inline fn unzip_pairs<T: Plain>(a: [T; 8], b: [T; 8]) -> ([T; 8], [T; 8]) {
  (shuffle(a, b, [0, 1, 4, 5, 8, 9, 12, 13]), shuffle(a, b, [2, 3, 6, 7, 10, 11, 14, 15]))
}

// Numbers the first row's items from 0 and the second's from 8.
inline fn shuffle<T: Plain>(a: [T; 8], b: [T; 8], order: Ints) -> [T; 8] {
  var items = a
  for k in 0..8 {
    items[k] = if order[k] < 8 { a[order[k]] } else { b[order[k] - 8] }
  }

  items
}

pub inline fn count(is_counted: fn(Lane) -> Bool) -> Int {
  var mask: u32 = 0
  for k in 0..8 {
    mask |= if is_counted(k) { u32(1) << k } else { 0 }
  }

  mask.count_ones()
}

// For each value, finds the last lane of a sorted row that's no greater, or 0 if there's none.
pub inline fn search(sorted: Ints, values: Ints) -> Lanes {
  half: Lanes = row(k => if sorted[4] <= values[k] { 4 } else { 0 })
  advance(sorted, values, advance(sorted, values, half, 2), 1)
}

inline fn advance(sorted: Ints, values: Ints, found: Lanes, step: Lane) -> Lanes {
  ahead: Lanes = row(k => found[k] | step)
  probes = pick(sorted, ahead)
  row(k => if probes[k] <= values[k] { ahead[k] } else { found[k] })
}

// The lanes after the first `size` are spare, and hold the same as the last of those.
pub spec fn repeats<T: Plain>(items: [T; 8], size: Int) -> Bool {
  every k in 0..8 { k < size - 1 or identical(items[k], items[7]) }
}
