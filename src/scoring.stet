// What one play scores. A search scores many at a time, in listing.stet.
part of board

// Scores a play that hasn't been made yet. Only the new tiles' squares are looked at for bonuses.
fn Board.score(self, play: Play) -> Int {
  spec laid = @laid(play)
  proved require @has_room_for(laid)

  claim if @is_up_to_date() { result == @score_of(laid) }

  var main_points: Int = @run_beside(@cell_of(play, 0), -1).points
  var main_factor = 1, crossing_scores = 0
  for index in 0..Int(play.size) {
    invariant main_factor == @word_factor(laid[..index])
    invariant main_points
      == points_of(tiles_before(@tiles(), laid[0].cell))
        + laid[..index].sum(new => points_of(tiles_after(@tiles(), new.cell)))
        + laid[..index].sum(new => @new_points(new))
    invariant if @is_up_to_date() {
      crossing_scores == laid[..index].sum(new => @crossing_score(new))
    }

    proof if @is_up_to_date() { @scores_crossing(laid[index]) }
    cell = @cell_of(play, index)
    bonus = @layout.sites[cell].bonus
    points: Int = @tile_of(play.letter(index), play.is_blank(index)).points * bonus.letter
    main_points += points + @run_beside(cell, 1).points
    main_factor = bonus.times_word_factor(main_factor)
    if @cells.items[cell].crossing_points is some(crossing) {
      crossing_scores += (points + crossing) * bonus.word
    }
  }

  main_points * main_factor + crossing_scores + @rules.bonus_for(play.size)
}
