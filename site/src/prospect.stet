// What each word within reach promises a puppeteer. A prospect is worked out from the public board
// alone, and a rack comes into it only at the end, in `value_to`.
import ./board { Board }
import ./rack { Letter, Rack }
import ./seat { Seat }
import ./words

// A letter that a word still needs, with the chance that it gets played if the puppeteer holds it,
// and if they don't.
data Step { letter: Letter, if_held: F64, if_missing: F64 }

pub type Prospect {
  pub readonly word: Text,
  pub readonly next: Letter,
  worth: F64,
  steps: List<Step>,
}

pub fn all_for(seat: Seat, board: Board) -> List<Prospect> {
  claim every prospect in result {
    words.listed.has(prospect.word)
      and words.next_letter(prospect.word, board.spelled) == prospect.next
  }

  claim every word in words.listed {
    if words.next_letter(word, board.spelled) is some(letter) {
      any prospect in result { prospect.next == letter }
    }
  }

  words.listed.filter_map(word => {
    next = try words.next_letter(word, board.spelled)
    Prospect { word, next, worth: worth_of(word, seat, board), steps: steps_to(word, seat, board) }
  })
}

// The applause that a puppeteer with this rack can expect from aiming for the word.
pub fn Prospect.value_to(self, own: Rack) -> F64 {
  var value = @worth
  for step in @steps {
    value *= if own.has(step.letter) { step.if_held } else { step.if_missing }
  }

  value
}

// A puppeteer likes a long word, and one that the others seem to mean. The player's meaning counts
// for the most.
fn worth_of(word: Str, seat: Seat, board: Board) -> F64 {
  var sympathy = 1.0
  for other in Seat.all {
    if other == seat { continue }
    sympathy += board.hunches.of(other).chance_meant(word) * if other == :you { 3.0 } else { 1.5 }
  }

  sympathy * if board.has_finished(word) { 1.0 } else { F64(word.size) }
}

fn steps_to(word: Str, seat: Seat, board: Board) -> List<Step> {
  var steps = List<Step>(), due = board.mover
  for at in board.spelled.size..word.size {
    letter = word[at]
    rivals = words.followers(word.first_bytes(at)).minus(letter)
    steps.push(Step {
      letter,
      if_held: chance_played(letter, rivals, due, board, seat, 1.0),
      if_missing: chance_played(letter, rivals, due, board, seat, 0.0),
    })

    due = due.next()
  }

  steps
}

// The chance that a letter gets played when `due` is the first to have a go at it. A hand that
// lacks it has to play a rival letter if it can, so each fork in the list is a risk.
fn chance_played(
  letter: Letter,
  rivals: Rack,
  due: Seat,
  board: Board,
  own_seat: Seat,
  own_chance: F64,
) -> F64 {
  var played = 0.0, still_waiting = 1.0
  for seat in [due, due.next(), due.next().next()] {
    hunch = board.hunches.of(seat)
    held = if seat == own_seat { own_chance } else { hunch.chance_of(letter) }
    played += still_waiting * held
    still_waiting *= 1.0 - held
    for rival in rivals.letters() { still_waiting *= 1.0 - hunch.chance_of(rival) }
  }

  played
}
