// How a computer partner makes up its mind. It's given its own rack and the public board, and
// there's no way to reach another rack from either.
import ./board { Board, Move }
import ./prospect { Prospect }
import ./rack { Rack }
import ./seat { Seat }
import ./words

pub data Decision { move: Move, hope: Text? }

// A hope is a listed word that's within reach, and is none only if there's no such word.
pub spec fn is_real_hope(hope: Text?, board: Board) -> Bool {
  match hope {
    some(word) => words.is_within_reach(word, board.spelled)
    none => every word in words.listed { not words.is_within_reach(word, board.spelled) }
  }
}

pub fn take_turn(own: Rack, board: Board) -> Decision {
  claim (result.move == :hesitate) == words.is_stuck(own, board.spelled)
  claim if result.move is :add(letter) {
    own.has(letter) and any word in words.listed {
      result.hope == word and words.next_letter(word, board.spelled) == letter
    }
  }

  claim result.move is not :blank(_)
  claim is_real_hope(result.hope, board)

  // A partner always comes to a decision. The recursion goes only as deep as a word is long.
  claim terminates
  claim never panics except ["deep recursion"]

  decide(own, prospect.all_for(board.mover, board))
}

// The word that a partner hopes for while someone else takes a turn.
pub fn hope_while_watching(seat: Seat, own: Rack, board: Board) -> Text? {
  claim is_real_hope(result, board)

  favorite(own, prospect.all_for(seat, board))
}

// Plays toward the best word whose next letter is on the rack.
pub fn decide(own: Rack, prospects: [Prospect]) -> Decision {
  var best: Size? = none, best_value = 0.0
  for at, prospect in prospects {
    invariant (best is none) == prospects[..at].all(earlier => not own.has(earlier.next))
    invariant if best is some(index) { index < at and own.has(prospects[index].next) }

    if not own.has(prospect.next) { continue }
    value = prospect.value_to(own)
    if best is none or value > best_value { (best, best_value) = (at, value) }
  }

  index = best else return Decision { move: :hesitate, hope: favorite(own, prospects) }
  Decision { move: :add(prospects[index].next), hope: prospects[index].word }
}

fn favorite(own: Rack, prospects: [Prospect]) -> Text? {
  prospects.max_by(prospect => prospect.value_to(own))?.word
}
