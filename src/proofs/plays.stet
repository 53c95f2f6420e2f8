// Lemmas about the words that a play forms, and its score.
part of board

proof fn FormedWord.reads_on(self, tiles: [BoardTile?], play: Play) {
  require tiles.size <= 1 << 48

  spec is_new = @first < @end and @cell == @origin + play.offsets[@first]
  claim if @letters(tiles, play) is some(letters) and 0 <= @cell < tiles.size {
    if is_new {
      letters.first() == play.letter(@first)
        and FormedWord { ..self, cell: @cell + 1, first: @first + 1 }.letters(tiles, play)
          == some(letters[1..])
    } else if tiles[@cell] is some(tile) {
      letters.first() == tile.letter
        and FormedWord { ..self, cell: @cell + 1 }.letters(tiles, play) == some(letters[1..])
    } else {
      letters.is_empty()
    }
  }

  unfold @letters(tiles, play)
  if not 0 <= @cell < tiles.size { return }
  if is_new {
    laid = play.laid_from(@origin, @first, @end)
    prove laid == [laid[0]] + play.laid_from(@origin, @first + 1, @end)
    unfold FormedWord { ..self, cell: @cell + 1, first: @first + 1 }.letters(tiles, play)
  }
}

proof fn Board.scores_crossing(self, new: Laid) {
  require @is_up_to_date() and @layout.is_square(new.cell) and @tiles()[new.cell] is none

  claim @crossing_score(new) == match @cells.items[new.cell].crossing_points {
    some(points) => (@new_points(new) + points) * @bonus_at(new.cell).word
    none => 0
  }
}
