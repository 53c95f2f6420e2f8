// Numbers that are worked on 16 at a time, in the lanes of a vector.
import masks

pub const lanes = 16

pub type Row = [u32; lanes]
pub type Lane = Int where 0 <= it < lanes

pub inline fn load(items: [u32], at: Int) -> Row {
  require 0 <= at <= items.size - lanes

  of(lane => items[at + lane])
}

pub inline fn of(item: fn(Lane) -> u32) -> Row {
  var row: Row = [0; lanes]
  for lane in 0..lanes { row[lane] = item(lane) }
  row
}

// Has a bit for each lane that passes the test.
pub inline fn where_true(test: fn(Lane) -> Bool) -> u16 { masks.bitmask_x16(test) }
