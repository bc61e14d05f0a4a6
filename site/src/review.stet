// What a scene's public play adds up to: its words, their applause, and the critic's verdict.
import ./board { Ending }
import ./rack { Letter }
import ./record { Play }
import ./seat { Seat }
import ./words { Gesture }

// One attempt at a word, which took the turns from `first_turn` to `last_turn`.
pub data Attempt {
  ending: Ending,
  opener: Seat,
  // Whether the word that came out is the one that its first letter was played for.
  is_understood: Bool,
  is_repeat: Bool,
  first_turn: Size,
  last_turn: Size,
}

pub fn Attempt.applause(self) -> Int {
  :finished(word) = @ending else return 0
  if @is_repeat { 1 } else if @is_understood { 2 * word.size } else { word.size }
}

pub fn Attempt.label(self) -> Text {
  match @ending {
    :finished(word) => word
    :dropped(letters) => "{letters}…"
  }
}

// The attempts that have ended so far.
pub fn attempts(turns: [Play]) -> List<Attempt> {
  var found = List<Attempt>(), first_turn: Size = 0
  for last_turn, turn in turns {
    ending = turn.ending else continue

    // The player may hesitate before any letter is down, and then the next hand opens.
    opening =
      turns[first_turn..=last_turn].first_where(earlier => earlier.move != :hesitate) else turn
    found.push(Attempt {
      ending,
      opener: opening.mover,
      is_understood: turn.is_as_meant,
      is_repeat: ending is :finished(_) and found.any(earlier => earlier.ending == ending),
      first_turn,
      last_turn,
    })

    first_turn = last_turn + 1
  }

  found
}

// The gestures that these turns have earned, each of them once.
pub fn gestures(turns: [Play]) -> List<Gesture> {
  Gesture.all.filter(gesture => {
    turns.any(turn => turn.ending is some(:finished(word)) and gesture.words().has(word))
  })
}

pub data Placed { letter: Letter, seat: Seat }

// The letters of the word that the last of these turns belongs to, and who played each.
pub fn latest_letters(turns: [Play]) -> List<Placed> {
  var placed = List<Placed>()
  for turn in turns {
    if turn.spelled.is_empty() { placed.clear() }
    if turn.move is :add(letter) { placed.push(Placed { letter, seat: turn.mover }) }
  }

  placed
}

pub fn spelling(placed: [Placed]) -> Text { placed.map(tile => rack.name(tile.letter)).join("") }

pub fn applause(attempts: [Attempt]) -> Int { attempts.sum(attempt => attempt.applause()) }

pub table verdict(applause: Int) -> Str {
  0..=24  => "A tangle of strings"
  25..=37 => "A polite ripple"
  38..=49 => "Warm applause"
  50..=61 => "A standing ovation"
  else    => "Three hands, one mind"
}
