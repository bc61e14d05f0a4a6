// Where the tiles go. Which ones are drawn is in draws.stet.
part of scene

// A played tile leaves its rack, and no other does, so a blank moves none. Nobody draws until the
// word ends.
spec fn has_moved_tiles(after: Scene, before: Scene, move: Move) -> Bool {
  every seat: Seat {
    every letter: Letter {
      is_played = seat == before.board.mover and move == :add(letter)
      is_kept = before.racks.of(seat).has(letter) and not is_played
      is_held = after.racks.of(seat).has(letter)
      if has_ended_word(after, before) { is_held or not is_kept } else { is_held == is_kept }
    }
  }
}

spec fn has_same_tiles(one: Scene, other: Scene) -> Bool {
  identical(one.board, other.board) and one.racks == other.racks and identical(one.bag, other.bag)
}

// Under either rules, a deal begins alike.
pub proof fn requests_change_no_deal(deal: Int) {
  claim if Scene.new(deal) returns one {
    if Scene.new(deal, rules: :original) returns other {
      has_same_tiles(one, other) and one.your_hope == other.your_hope
    }
  }
}

// Whatever was asked, and whatever the player hopes for or has corrected, the same move leaves the
// same board, racks and undrawn tiles. By `partners_cannot_peek`, the partners then go on moving
// and hoping alike. If the player's hope was the same, it still is.
pub proof fn same_move_draws_alike(one: Scene, other: Scene, move: Move) {
  require has_same_tiles(one, other) and one.allows(move) and other.allows(move)
  claim if one.after(move) returns next {
    if other.after(move) returns other_next {
      has_same_tiles(next, other_next)
        and if one.your_hope == other.your_hope { next.your_hope == other_next.your_hope }
    }
  }
}
