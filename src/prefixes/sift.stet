// The last part of each step, which sorts out the prefixes whose nodes have been fetched.
part of prefixes

// What may come next on one page: the digits that a new tile can be, and those of the board's.
pub data Outlook { page: Size, allowed: u32, tiles: u32 }

pub data Sifted {
  batch: Batch,
  // Every digit that leads out of any of the nodes.
  digits: u32,
  // The prefixes that are whole words are copied to the top of the stack, from its size up to here.
  // They last until the next batch is made.
  words_end: Size,
}

// Keeps the prefixes that can go on, and picks out the words. About half of the prefixes have just
// come to a dead end, and this is the cheapest place to drop them.
pub simd fn Prefixes.sift(edit self, batch: Batch, outlook: Outlook) -> Sifted {
  require batch.start < batch.end
  proved require @has(batch)

  spec parents = (old self).fetched(batch)
  claim @size == old @size
    and @keeps(old self, 0, batch.start)
    and @keeps(old self, batch.end, @size)
  claim @has(result.batch)
    and result.batch == Batch { ..batch, end: result.batch.end }
    and result.batch.end <= batch.end
  claim are_kept(parents, @sifted(result.batch))
  claim result.words_end >= @size and are_words(parents, @words(result.words_end, batch.drawn))

  simd512.enable()
  @make_room(@size + batch.end - batch.start)
  spec grown = self
  (tiles, blanks, last) = (@rack.page(outlook.page), @rack.blanks, @last_trail(batch.drawn))
  size = @nodes.size
  all_nodes = @nodes[..]
  edit all_digits = @digits[..size]
  edit all_links = @links[..size]
  edit all_hands = @hands[..size]
  var end: Int = batch.start, words_end: Int = @size, seen: Row = [0; lanes]
  spec var kept_sources = range_list(0, 0)
  spec var word_sources = range_list(0, 0)
  with_trails(edit @trails, last, size, (edit all_trails, edit earlier) => {
    var at: Int = batch.start
    while at < batch.end {
      spec now = columns(all_hands, all_trails, earlier)

      invariant batch.start <= end <= at <= batch.end and at % lanes == 0
      invariant end == batch.start + kept_sources.size
        and are_ascending(kept_sources, batch.start, at)
      invariant words_end == grown.size + word_sources.size
        and are_ascending(word_sources, batch.start, at)
      invariant word_sources.size <= at - batch.start
      invariant grown.is_untouched(last, batch.start, at, all_digits, all_links, now)
      invariant grown.has_kept(last, batch.start, kept_sources, all_digits, all_links, now)
      invariant grown.has_words(last, word_sources, now)

      spec was = columns(all_hands, all_trails, earlier)
      nodes = all_nodes[at..at + lanes]
      digits = rows.of(lane => nodes[lane].digits)
      links = rows.of(lane => nodes[lane].link)
      hands = rows.load(all_hands, at)
      trails = rows.load(all_trails, at)
      prove every lane in 0..lanes {
        was.record(at + lane) == grown.columns(last).record(at + lane)
          and was.record(at + lane).hand == hands[lane]
          and was.record(at + lane).last == trails[lane]
      } by {
        unfold was.record(at + lane)
      }

      // Copy the whole words to the top of the stack.
      words = rows.where_true(lane => Node { link: links[lane] }.ends_word())
      put_records(
        edit all_hands,
        edit all_trails,
        edit earlier,
        at,
        words_end,
        hands,
        trails,
        words,
      )
      words_end += words.count_ones()
      spec word_sources = word_sources + chosen_from(at, words)
      prove grown.has_words(last, word_sources, columns(all_hands, all_trails, earlier))

      // Keep each prefix whose node goes on with a tile that's on the board, or with an allowed one
      // that its hand can play. They're packed in place, which never passes the row that was read.
      held = tiles.held(hands)
      playable =
        rows.of(lane => if rack.holds(hands[lane], blanks) { masks.every_code } else { held[lane] })
      next = rows.of(lane => digits[lane] & ((playable[lane] & outlook.allowed) | outlook.tiles))
      kept = rows.where_true(lane => next[lane] != 0)
      put(edit all_digits, end, digits, kept)
      put(edit all_links, end, links, kept)
      put_records(edit all_hands, edit all_trails, edit earlier, at, end, hands, trails, kept)
      prove every index, lane in rows.lanes_in(kept) {
        columns(all_hands, all_trails, earlier).record(end + index)
            == grown.columns(last).record(at + lane)
          and Node { digits: item(all_digits, end + index), link: item(all_links, end + index) }
            == grown.node_at(at + lane)
      }

      end += kept.count_ones()
      spec kept_sources = kept_sources + chosen_from(at, kept)
      seen = rows.of(lane => seen[lane] | next[lane])
      at += lanes
    }
  })

  // The rest of the last row has to be dead ends, and the next batch may start right after it.
  last_row = min(end.round_down(lanes), batch.end - lanes)
  (row, used) = (rows.load(all_digits, last_row), u32(end - last_row))
  padded = rows.of(lane => if u32(lane) < used { row[lane] } else { 0 })
  rows.store(edit all_digits, last_row, padded)

  var digits: u32 = 0
  for lane in 0..lanes { digits |= seen[lane] }
  sifted = Sifted { batch: Batch { ..batch, end: end.round_up(lanes) }, digits, words_end }
  proof {
    grown.sifts(self, batch, kept_sources)
    grown.picks_words(self, batch, word_sources, sifted.words_end)
    grown.keeps_batch(old self, batch)
    @keeps_in_turn(grown, old self, 0, batch.start)
    @keeps_in_turn(grown, old self, batch.end, @size)
  }

  sifted
}
