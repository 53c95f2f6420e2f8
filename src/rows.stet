// Numbers that are worked on 16 at a time, in the lanes of a vector.
import masks as lane_masks

pub const lanes = 16

pub type Row = [u32; lanes]
pub type Lane = Int where 0 <= it < lanes

pub inline fn load(items: [u32], at: Int) -> Row {
  require 0 <= at <= items.size - lanes

  of(lane => items[at + lane])
}

pub inline fn store(edit items: [u32], at: Int, row: Row) {
  require 0 <= at <= items.size - lanes

  for lane in 0..lanes { items[at + lane] = row[lane] }
}

// Reads a table by a row of indexes, which wrap around.
pub inline fn shuffle(table: Row, indexes: Row) -> Row { of(lane => table[indexes[lane] % lanes]) }

// Reads a table whose size is a whole number of rows. A small one is read by shuffles.
pub inline fn look_up(table: [u32], indexes: Row) -> Row {
  if table.size > lanes * lanes { return of(lane => table[indexes[lane]]) }
  var found: Row = [0; lanes]
  for start in 0..table.size by lanes {
    picked = shuffle(load(table, start), indexes)
    first = u32(start)
    found = of(lane => if indexes[lane] >= first { picked[lane] } else { found[lane] })
  }

  found
}

pub inline fn of(item: fn(Lane) -> u32) -> Row {
  var row: Row = [0; lanes]
  for lane in 0..lanes { row[lane] = item(lane) }
  row
}

// Has a bit for each lane that passes the test.
pub inline fn where_true(test: fn(Lane) -> Bool) -> u16 { lane_masks.bitmask_x16(test) }

// The same for two rows.
pub inline fn where_true_in_two(test: fn(lane_masks.Lane32) -> Bool) -> u32 {
  lane_masks.bitmask_x32(test)
}

// Removes the lowest lane from a set, and returns it.
pub fn pop_lowest(edit set: u16) -> Lane? {
  if set == 0 { return none }
  lane = set.trailing_zeros()
  set &= set - 1
  lane
}
