// A list that logs each change to its items, so that it can go back to an earlier state.

// The size of the log at some moment.
pub type Checkpoint = Size

data Change<T: Plain> { index: Size, replaced: T }

pub type UndoList<T: Plain> { pub readonly items: List<T>, log: List<Change<T>> }

pub fn UndoList.new(take items: List<T>) -> UndoList<T> { UndoList { items, log: [] } }

pub fn UndoList.checkpoint(self) -> Checkpoint { @log.size }

pub fn UndoList.set(edit self, index: Int, value: T) {
  require 0 <= index < @items.size

  @log.push(Change { index, replaced: @items[index] })
  @items[index] = value
}

pub fn UndoList.roll_back(edit self, checkpoint: Checkpoint) {
  require checkpoint <= @checkpoint()

  for at in reverse checkpoint..@log.size { @items[@log[at].index] = @log[at].replaced }
  @log.truncate(checkpoint)
}

// Keeps the items as they are, for good.
pub fn UndoList.forget(edit self) { @log = [] }
