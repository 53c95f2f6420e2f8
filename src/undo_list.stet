// A list that logs each change to its items, so that it can go back to an earlier state.

// The size of the log at some moment.
pub type Checkpoint = Size

data Change<T: Plain> { index: Size, replaced: T }

pub type UndoList<T: Plain> { pub readonly items: List<T>, log: List<Change<T>> }

pub fn UndoList.new(take items: List<T>) -> UndoList<T> { UndoList { items, log: [] } }

pub fn UndoList.checkpoint(self) -> Checkpoint { @log.size }

pub fn UndoList.set(edit self, index: Int, value: T) {
  require 0 <= index < @items.size

  claim every earlier: UndoList<T> {
    if (old self).continues(earlier) { @continues(earlier) }
  }

  claim identical(@items[..], (old @items).with_item_at(index, value))

  @log.push(Change { index, replaced: @items[index] })
  @items[index] = value
}

pub fn UndoList.roll_back(edit self, checkpoint: Checkpoint) {
  require checkpoint <= @checkpoint()

  claim every earlier: UndoList<T> {
    if (old self).continues(earlier) and earlier.checkpoint() == checkpoint {
      identical(self, earlier)
    }
  }

  claim identical(self, (old self).as_of(checkpoint))

  for at in reverse checkpoint..@log.size {
    invariant identical(
      rewound(@items, @log[..at], checkpoint),
      rewound(old @items, @log, checkpoint),
    )

    @items[@log[at].index] = @log[at].replaced
  }

  @log.truncate(checkpoint)
}

// Keeps the items as they are, for good.
pub fn UndoList.forget(edit self) { @log = [] }

// Whether this list came from the earlier one by changes that are all in the log.
pub spec fn UndoList.continues(self, earlier: UndoList<T>) -> Bool {
  earlier.log.size <= @log.size
    and identical(@log[..earlier.log.size], earlier.log[..])
    and identical(rewound(@items, @log, earlier.log.size), earlier.items[..])
}

// The list as it was at a checkpoint.
pub spec fn UndoList.as_of(self, checkpoint: Checkpoint) -> UndoList<T> {
  UndoList { items: rewound(@items, @log, checkpoint), log: @log[..min(checkpoint, @log.size)] }
}

spec fn rewound<T: Plain>(items: [T], log: [Change<T>], checkpoint: Int) -> [T] {
  claim result.size == items.size

  if log.size <= checkpoint { return items }
  last = log.last() else return items
  if last.index >= items.size { return items }
  rewound(items.with_item_at(last.index, last.replaced), log[..log.size - 1], checkpoint)
}
