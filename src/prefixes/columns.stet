// How the steps write to the columns.
//
// A step takes a slice of each column before its loop, and cuts them all to one size, so that the
// loop needn't look up each list's place and size again after every write. A record can't hold an
// `edit` slice, so they're passed one by one. Passing the whole `Prefixes` instead made
// bench/main.stet 1 to 2% slower.
//
// A prefix's record is its hand and its trail. `trails` is the last column of the trail that's in
// use, which is the only one that a step adds to, and `earlier` has those before it.
part of prefixes

// Passes the last column that's in use, and those before it. The usual case gets its own copy of
// the work, with no loop over earlier columns.
inline fn with_trails(
  edit trails: [List<u32>],
  last: Drawn,
  size: Size,
  work: fn(edit [u32], edit [List<u32>]),
) {
  if last == 0 {
    work(edit trails[0][..size], edit trails[..0])
  } else {
    work(edit trails[last][..size], edit trails[..last])
  }
}

inline fn Prefixes.last_trail(self, drawn: TileCount) -> Drawn { @fields[max(drawn - 1, 0)].column }

// Writes the chosen lanes one after another, and spoils the rest of a row. That takes no branch,
// and the next write starts on what was spoiled.
inline fn put(edit column: [u32], at: Int, row: Row, chosen: u16) {
  claim every index, lane in rows.lanes_in(chosen) { item(column, at + index) == row[lane] }
  claim every other: Int {
    at <= other < at + lanes or item(column, other) == item(old column, other)
  }

  _ = filters.append_selected_u32(row, chosen, edit column, at)
}

// Writes the chosen lanes of new hands and trails. Their earlier columns are those of the row
// `from`.
inline fn put_records(
  edit hands: [u32],
  edit trails: [u32],
  edit earlier: [List<u32>],
  from: Int,
  to: Int,
  new_hands: Row,
  new_trails: Row,
  chosen: u16,
) {
  spec was = columns(old hands, old trails, old earlier)
  claim columns(hands, trails, earlier).differ_in_row(was, to)
  claim every index, lane in rows.lanes_in(chosen) {
    columns(hands, trails, earlier).record(to + index)
      == Record { ..was.record(from + lane), hand: new_hands[lane], last: new_trails[lane] }
  }

  put(edit hands, to, new_hands, chosen)
  put(edit trails, to, new_trails, chosen)
  for at, edit column in earlier {
    invariant every done in 0..at {
      earlier[done].size == was.earlier[done].size
        and (every other: Int {
          to <= other < to + lanes or item(earlier[done], other) == item(was.earlier[done], other)
        })
        and every index, lane in rows.lanes_in(chosen) {
          item(earlier[done], to + index) == item(was.earlier[done], from + lane)
        }
    }

    put(edit column, to, rows.load(column, from), chosen)
  }
}

// The same, for new trails that all come from the one prefix at `from`.
inline fn put_copies(
  edit hands: [u32],
  edit trails: [u32],
  edit earlier: [List<u32>],
  from: Int,
  to: Int,
  new_hand: u32,
  new_trails: Row,
  chosen: u16,
) {
  spec was = columns(old hands, old trails, old earlier)
  claim columns(hands, trails, earlier).differ_in_row(was, to)
  claim every index, lane in rows.lanes_in(chosen) {
    columns(hands, trails, earlier).record(to + index)
      == Record { ..was.record(from), hand: new_hand, last: new_trails[lane] }
  }

  rows.store(edit hands, to, [new_hand; lanes])
  put(edit trails, to, new_trails, chosen)
  for at, edit column in earlier {
    invariant every done in 0..at {
      earlier[done].size == was.earlier[done].size and every other: Int {
        item(earlier[done], other)
          == item(was.earlier[done], if to <= other < to + lanes { from } else { other })
      }
    }

    rows.store(edit column, to, [column[from]; lanes])
  }
}
