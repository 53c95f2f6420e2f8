// The step past a tile that's on the board, or through an escape to another page.
part of prefixes

// Makes a batch of the sifted prefixes that go on with a digit, which isn't drawn from the rack.
pub simd fn Prefixes.follow(edit self, batch: Batch, digit: Digit) -> Batch {
  proved require @has(batch)

  spec parents = (old self).sifted(batch)
  claim @has_added(old self, result) and result.drawn == batch.drawn
  claim are_followed(parents, digit, @fetched(result), @graph)

  simd512.enable()
  @make_room(@size + batch.end - batch.start)
  spec grown = self
  (bit, lower) = (masks.only(digit), masks.below(digit))
  (all_digits, last) = (@digits[..], @last_trail(batch.drawn))
  edit links = @links[..all_digits.size]
  edit hands = @hands[..all_digits.size]
  var end: Int = @size
  spec var sources = range_list(0, 0)
  with_trails(edit @trails, last, all_digits.size, (edit trails, edit earlier) => {
    var at: Int = batch.start
    while at < batch.end {
      invariant batch.start <= at <= batch.end
        and at % lanes == 0
        and end <= grown.size + at - batch.start
      invariant end == grown.size + sources.size and are_ascending(sources, batch.start, at)
      invariant grown.has_followed(last, digit, sources, links, columns(hands, trails, earlier))

      spec was = columns(hands, trails, earlier)
      digits = rows.load(all_digits, at)
      parent_links = rows.load(links, at)
      chosen = rows.where_true(lane => (digits[lane] & bit) != 0)
      put(
        edit links,
        end,
        rows.of(lane => child_index(digits[lane], parent_links[lane], lower)),
        chosen,
      )
      put_records(
        edit hands,
        edit trails,
        edit earlier,
        at,
        end,
        rows.load(hands, at),
        rows.load(trails, at),
        chosen,
      )
      prove every index, lane in rows.lanes_in(chosen) {
        grown.is_step(at + lane, digit, item(links, end + index))
          and columns(hands, trails, earlier).record(end + index) == was.record(at + lane)
      } by {
        unfold was.record(at + lane)
      }

      end += chosen.count_ones()
      spec sources = sources + chosen_from(at, chosen)
      at += lanes
    }
  })

  proof grown.follows(self, batch, digit, sources)
  spec written = self
  followed = @fetch(end, batch.drawn)
  proof {
    grown.keeps_batch(old self, batch)
    written.keeps_in_turn(grown, old self, 0, grown.size)
    @keeps_in_turn(written, old self, 0, grown.size)
    pads_followed(
      parents,
      digit,
      written.unfetched(Batch { ..batch, start: grown.size, end }),
      @fetched(followed),
      @graph,
    )
  }

  followed
}
