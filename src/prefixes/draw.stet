// The step that puts a tile from the rack on an empty square.
//
// The helpers here take the columns that they write one by one, as `links`, `hands`, `trails` and
// `earlier`, for the reasons at the top of columns.stet. Each writes its new prefixes from a given
// index on, and returns where they end. `origins` is only for the proof, and says where each new
// prefix came from.
part of prefixes

// The most prefixes that one row can lead to.
const most_per_row = lanes * (max_rack_size + masks.page_size)

// Adds each way to extend the sifted prefixes by a tile from the rack, as one of a page's `allowed`
// letters. The new ones go from `from` up to the result, and aren't a batch until they're fetched.
pub simd fn Prefixes.draw(edit self, batch: Batch, page: Size, allowed: u32, from: Size) -> Size {
  require batch.drawn < @rack.size
  proved require @has(batch) and @size <= from
  proved require page * masks.page_size <= @code_mask

  claim @size == old @size and from <= result and @keeps(old self, 0, from)
  claim are_drawn(
    (old self).sifted(batch),
    page,
    allowed,
    @unfetched(Batch { start: from, end: result, drawn: batch.drawn + 1 }),
    @graph,
  )

  simd512.enable()
  drawn: Drawn = batch.drawn
  Field { column: last, shift } = @fields[drawn]
  page_code = masks.code_at(page, 0) << shift
  (tiles, lettered, blanks) = (@rack.page(page), allowed & @rack.letters[page], @rack.blanks)
  var end: Int = from, at: Int = batch.start
  drawing: ProofOnly<Drawing> = proof_only(
    Drawing {
      digits: @digits,
      links: @links,
      columns: @columns(last),
      batch,
      allowed,
      page_code,
      shift,
      from,
    }
  )
  var origins: ProofOnly<List<Origin>> = proof_only([])

  // The columns can't grow while they're held as slices. So the inner loop stops when the next row
  // might not fit, and the outer one makes more room.
  while at < batch.end {
    invariant batch.start <= at <= batch.end and at % lanes == 0 and @size == old @size
    invariant drawing.has_made(origins, row_order(at), end, @links, @columns(last))

    spec before = self
    @make_room(end + most_per_row)
    proof drawing.survives_growth(old self, before, self, last, origins, row_order(at), end)
    digits = @digits[..]
    edit links = @links[..digits.size]
    edit hands = @hands[..digits.size]
    with_trails(edit @trails, last, digits.size, (edit trails, edit earlier) => {
      while at < batch.end and end <= digits.size - lanes - most_per_row {
        invariant batch.start <= at <= batch.end and at % lanes == 0
        invariant drawing.has_made(
          origins,
          row_order(at),
          end,
          links,
          columns(hands, trails, earlier),
        )

        old_trails = rows.load(trails, at)
        parents = Parents {
          at,
          digits: rows.load(digits, at),
          links: rows.load(links, at),
          hands: rows.load(hands, at),
          trails: rows.of(lane => (old_trails[lane] & masks.below(shift)) | page_code),
          shift,
          drawing,
        }

        prove every lane in 0..lanes {
          drawing.columns.record(at + lane).hand == parents.hands[lane]
            and drawing.columns.record(at + lane).last == old_trails[lane]
        } by {
          unfold columns(hands, trails, earlier).record(at + lane)
        }

        end = parents.draw_lettered(
          tiles,
          lettered,
          end,
          edit links,
          edit hands,
          edit trails,
          edit earlier,
          edit origins,
        )
        end = parents.draw_blanks(
          blanks,
          drawn,
          allowed,
          end,
          edit links,
          edit hands,
          edit trails,
          edit earlier,
          edit origins,
        )
        at += lanes
      }
    })
  }

  last_end: Size = end
  proof drawing.draws(old self, self, page, origins, row_order(at), last_end)
  last_end
}

// The row of prefixes from `at` on. Each trail already has the next code's page, and lacks only its
// digit, which goes at `shift`.
data Parents {
  at: Int,
  digits: Row,
  links: Row,
  hands: Row,
  trails: Row,
  shift: Shift,
  drawing: ProofOnly<Drawing>,
}

// A rack has few letters, so this tries each one on the whole row.
inline fn Parents.draw_lettered(
  self,
  tiles: rack.Page,
  letters: u32,
  from: Int,
  edit links: [u32],
  edit hands: [u32],
  edit trails: [u32],
  edit earlier: [List<u32>],
  edit origins: ProofOnly<List<Origin>>,
) -> Int {
  spec at_first = columns(old hands, old trails, old earlier)
  proved require @are_loaded() and (letters & ~@drawing.allowed) == 0
  proved require @drawing.has_made(origins, row_order(@at), from, links, at_first)

  claim columns(hands, trails, earlier).is_shaped_like(at_first)
  claim @drawing.has_made(
    origins,
    blanks_order(@at),
    result,
    links,
    columns(hands, trails, earlier),
  )

  var end = from, left = letters
  spec var next = 0
  while masks.pop_lowest(edit left) is some(digit) {
    spec so_far = columns(hands, trails, earlier)

    invariant so_far.is_shaped_like(at_first)
    invariant @drawing.has_made(origins, row_order(@at) + lanes * next, end, links, so_far)
    invariant 0 <= next <= masks.page_size and every other in 0..masks.page_size {
      not masks.has(left, other) or (other >= next and masks.has(@drawing.allowed, other))
    }

    spec (old_links, was) = (links, columns(hands, trails, earlier))
    (bit, slots, shifted) = (masks.only(digit), tiles.slots_with(digit), u32(digit) << @shift)
    chosen = rows.where_true(lane => ((@digits[lane] & bit) != 0) & rack.holds(@hands[lane], slots))
    children = rows.of(lane => child_index(@digits[lane], @links[lane], bit - 1))
    new_hands = rows.of(lane => rack.draw(@hands[lane], slots))
    new_trails = rows.of(lane => @trails[lane] | shifted)
    put(edit links, end, children, chosen)
    put_records(edit hands, edit trails, edit earlier, @at, end, new_hands, new_trails, chosen)

    spec now = columns(hands, trails, earlier)
    proof @adds_letter(origins, next, end, old_links, was, digit, chosen, links, now)
    origins = proof_only(origins + @letter_origins(digit, chosen))
    spec next = digit + 1
    end += chosen.count_ones()
  }

  end
}

// Few prefixes hold a blank, but it can be any letter. So this takes one prefix at a time, and
// tries a whole row of letters on it.
inline fn Parents.draw_blanks(
  self,
  blanks: Slots,
  drawn: Drawn,
  allowed: u32,
  from: Int,
  edit links: [u32],
  edit hands: [u32],
  edit trails: [u32],
  edit earlier: [List<u32>],
  edit origins: ProofOnly<List<Origin>>,
) -> Int {
  spec at_first = columns(old hands, old trails, old earlier)
  proved require @are_loaded() and allowed == @drawing.allowed and drawn == @drawing.batch.drawn
  proved require @drawing.has_made(origins, blanks_order(@at), from, links, at_first)

  claim columns(hands, trails, earlier).is_shaped_like(at_first)
  claim @drawing.has_made(
    origins,
    row_order(@at + lanes),
    result,
    links,
    columns(hands, trails, earlier),
  )

  var holders =
    rows.where_true(lane => ((@digits[lane] & allowed) != 0) & rack.holds(@hands[lane], blanks))
  if holders == 0 { return from }
  new_hands = rows.of(lane => rack.draw_blank(@hands[lane], blanks, drawn))
  var end = from
  spec var next = 0
  while rows.pop_lowest(edit holders) is some(holder) {
    spec so_far = columns(hands, trails, earlier)

    invariant 0 <= next <= lanes and every lane in 0..next { not rows.has(holders, lane) }
    invariant @drawing.has_made(origins, @blank_order(next, 0), end, links, so_far)

    // A page's digits take two rows.
    for half in 0..2 {
      end = @draw_blank(
        holder,
        new_hands[holder],
        half * lanes,
        allowed,
        end,
        edit links,
        edit hands,
        edit trails,
        edit earlier,
        edit origins,
      )
    }

    spec next = holder + 1
  }

  end
}

// Tries one prefix's blank as each of the 16 digits from `first` on.
inline fn Parents.draw_blank(
  self,
  holder: rows.Lane,
  new_hand: u32,
  first: Digit,
  allowed: u32,
  end: Int,
  edit links: [u32],
  edit hands: [u32],
  edit trails: [u32],
  edit earlier: [List<u32>],
  edit origins: ProofOnly<List<Origin>>,
) -> Int {
  spec order = @blank_order(holder, first)
  spec was = columns(old hands, old trails, old earlier)
  proved require @are_loaded() and allowed == @drawing.allowed and (first == 0 or first == lanes)
  proved require has_drawn(@hands[holder], new_hand, @drawing.batch.drawn, true)
  proved require @drawing.has_made(origins, order, end, links, was)

  claim columns(hands, trails, earlier).is_shaped_like(was)
  claim @drawing.has_made(origins, order + lanes, result, links, columns(hands, trails, earlier))

  (digits, link, trail) = (@digits[holder], @links[holder], @trails[holder])
  chosen = u16(((digits & allowed) >> first) & 0xffff)
  children = rows.of(lane => child_index(digits, link, masks.below(first + lane)))
  new_trails = rows.of(lane => trail | (u32(first + lane) << @shift))
  put(edit links, end, children, chosen)
  put_copies(edit hands, edit trails, edit earlier, @at + holder, end, new_hand, new_trails, chosen)

  spec now = columns(hands, trails, earlier)
  proof @makes_blanks(holder, first, chosen, end, links, now)
  origins = proof_only(origins + @blank_origins(holder, first, chosen))
  end + chosen.count_ones()
}
