// Numbers that are worked on 16 at a time, in the lanes of a vector.
import masks as lane_masks

pub const lanes = 16

pub type Row = [u32; lanes]
pub type Lane = Int where 0 <= it < lanes

pub inline fn load(items: [u32], at: Int) -> Row {
  require 0 <= at <= items.size - lanes

  claim every lane in 0..lanes { result[lane] == items[at + lane] }

  of(lane => items[at + lane])
}

pub inline fn store(edit items: [u32], at: Int, row: Row) {
  require 0 <= at <= items.size - lanes

  for lane in 0..lanes { items[at + lane] = row[lane] }
}

// Reads a table by a row of indexes, which wrap around.
pub inline fn shuffle(table: Row, indexes: Row) -> Row {
  claim every lane in 0..lanes { result[lane] == table[indexes[lane] % lanes] }

  of(lane => table[indexes[lane] % lanes])
}

// Reads a table whose size is a whole number of rows. A small one is read by shuffles.
pub inline fn look_up(table: [u32], indexes: Row) -> Row {
  claim every lane in 0..lanes {
    indexes[lane] >= table.size or result[lane] == table[indexes[lane]]
  }

  if table.size > lanes * lanes { return of(lane => table[indexes[lane]]) }
  var found: Row = [0; lanes]
  var start = 0
  while start < table.size {
    invariant start % lanes == 0 and 0 <= start <= table.size

    picked = shuffle(load(table, start), indexes)
    first = u32(start)
    found = of(lane => if indexes[lane] >= first { picked[lane] } else { found[lane] })
    start += lanes
  }

  found
}

pub inline fn of(item: fn(Lane) -> u32) -> Row {
  claim every lane in 0..lanes { result[lane] == item(lane) }

  var row: Row = [0; lanes]
  for lane in 0..lanes { row[lane] = item(lane) }
  row
}

// Has a bit for each lane that passes the test.
pub inline fn where_true(test: fn(Lane) -> Bool) -> u16 {
  claim every lane in 0..lanes { has(result, lane) == test(lane) }

  lane_masks.bitmask_x16(test)
}

// The same for two rows.
pub inline fn where_true_in_two(test: fn(lane_masks.Lane32) -> Bool) -> u32 {
  lane_masks.bitmask_x32(test)
}

// Removes the lowest lane from a set, and returns it.
pub fn pop_lowest(edit set: u16) -> Lane? {
  claim (result is none) == (old set == 0)
  claim if result is some(lowest) {
    has(old set, lowest)
      and every lane in 0..lanes { has(set, lane) == (has(old set, lane) and lane > lowest) }
      and every lane in 0..lowest { not has(old set, lane) }
  }

  if set == 0 { return none }
  lane = set.trailing_zeros()
  set &= set - 1
  lane
}

pub spec fn has(set: u16, lane: Lane) -> Bool { ((set >> lane) & 1) == 1 }

// A set's lanes, in order.
pub spec fn lanes_in(set: u16) -> [Int] {
  opaque

  claim result.size == set.count_ones()
  claim every index, lane in result {
    0 <= lane < lanes and has(set, lane) and rank(set, lane) == index
  }

  claim every later, lane in result {
    every index in 0..later { result[index] < lane }
  }

  lanes_below(set, lanes)
}

spec fn lanes_below(set: u16, end: Int) -> [Int] {
  require 0 <= end <= lanes
  claim result.size == rank(set, end)
  claim every index, lane in result {
    0 <= lane < end and has(set, lane) and rank(set, lane) == index
  }

  claim every later, lane in result {
    every index in 0..later { result[index] < lane }
  }

  if end == 0 { return [] }
  if has(set, end - 1) { lanes_below(set, end - 1) + [end - 1] } else { lanes_below(set, end - 1) }
}

// How many of the set's lanes are below this one.
pub spec fn rank(set: u16, lane: Int) -> Int {
  require 0 <= lane <= lanes

  (set & u16((1 << lane) - 1)).count_ones()
}
