// The help that the player gets in choosing a word. Like a partner, they have only their own rack
// and the public board to go by.
import ./board { Board }
import ./prospect
import ./rack { Letter, Rack }
import ./seat { Seat }
import ./words

// A letter that a word still needs, whose turn it would fall on if nobody hesitated, and the chance
// that they hold it.
pub data Need { letter: Letter, due: Seat, percent: Int }

pub fn needs(word: Str, own: Rack, board: Board) -> List<Need> {
  var found = List<Need>(), due = board.mover
  for letter in word.bytes[board.spelled.size..] {
    percent = if due != :you {
      board.hunches.of(due).percent(letter)
    } else if own.has(letter) {
      100
    } else {
      0
    }

    found.push(Need { letter, due, percent })
    due = due.next()
  }

  found
}

// The words within reach. On the player's turn, those that the partners would sooner read into the
// player's letter come first.
pub fn in_guessing_order(board: Board) -> List<Text> {
  if board.mover != :you { return words.within_reach(board.spelled) }
  readings = board.hunches.you.readings(prospect.all_for(:you, board))
  words.within_reach(board.spelled).sorted_by(word => -(readings.get(word) else 0.0))
}

// The word that a partner's latest letter most suggests, if one stands out and is still in reach.
pub fn likely_meaning(seat: Seat, board: Board) -> Text? {
  hunch = board.hunches.of(seat)
  word = try words.within_reach(board.spelled).max_by(word => hunch.chance_meant(word))
  if hunch.chance_meant(word) >= 0.3 { word } else { none }
}
