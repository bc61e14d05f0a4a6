// The help that the player gets in choosing a word. They have only their own rack, their requests
// and the public board to go by.
import ./board { Board }
import ./prospect
import ./rack { Letter, Rack }
import ./requests { Standing }
import ./seat { Seat }
import ./words

// A letter that a word still needs, whose turn it would fall on if nobody hesitated, and the chance
// that they'd still hold it by then. A rack has one tile of a letter, and nobody draws during a
// word.
pub data Need { letter: Letter, due: Seat, percent: Int }

// Whether a hand plays its tile for `letter` to meet one of these needs.
pub spec fn uses_up(earlier: [Need], seat: Seat, letter: Letter) -> Bool {
  any need in earlier { need.due == seat and need.letter == letter }
}

pub fn needs(word: Str, own: Rack, board: Board) -> List<Need> {
  require word.starts_with(board.spelled)
  claim result.size == word.size - board.spelled.size
  claim every at, need in result {
    need.letter == word[board.spelled.size + at]
      and need.due == if at == 0 { board.mover } else { result[at - 1].due.next() }
  }

  // A bar is empty if its tile will be gone, and otherwise agrees with the rack or the card.
  claim every at, need in result {
    need.percent
      == if uses_up(result[..at], need.due, need.letter) {
        0
      } else if need.due == :you {
        if own.has(need.letter) { 100 } else { 0 }
      } else {
        board.hunches.of(need.due).percent(need.letter)
      }
  }

  var found = List<Need>(), due = board.mover
  for letter in word.bytes[board.spelled.size..] {
    percent = if found.any(earlier => earlier.due == due and earlier.letter == letter) {
      0
    } else if due != :you {
      board.hunches.of(due).percent(letter)
    } else if own.has(letter) {
      100
    } else {
      0
    }

    found.push(Need { letter, due, percent })
    due = due.next()
  }

  found
}

// The words within reach. On the player's turn, those that the partners would sooner read into the
// player's letter come first.
pub fn in_guessing_order(board: Board) -> List<Text> {
  if board.mover != :you { return words.within_reach(board.spelled) }
  readings = board.hunches.you.readings(prospect.all_for(:you, board))
  words.within_reach(board.spelled).sorted_by(word => -(readings.get(word) else 0.0))
}

// A row keeps its first word, and those that would meet a request come next.
pub fn with_requests_next(row: [Text], standing: Standing) -> List<Text> {
  claim is_permutation(result, row) and result.first() == row.first()

  first = row.first() else return []
  [first]
    + row[1..].filter(word => standing.request_for(word) is not none)
    + row[1..].filter(word => standing.request_for(word) is none)
}

// The word that a partner's latest letter most suggests, if one stands out and is still in reach.
pub fn likely_meaning(seat: Seat, board: Board) -> Text? {
  hunch = board.hunches.of(seat)
  word = try words.within_reach(board.spelled).max_by(word => hunch.chance_meant(word))
  if hunch.chance_meant(word) >= 0.3 { word } else { none }
}
