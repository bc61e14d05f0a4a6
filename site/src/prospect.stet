// What each word within reach promises a puppeteer. A prospect is worked out from the public board
// alone, and a rack comes into it only at the end, in `value_to`.
import ./board { Board }
import ./rack { Letter, Rack }
import ./seat { Seat }
import ./words

// A letter that a word still needs, with the chance that it gets played if the puppeteer holds it,
// and if they don't.
data Step { letter: Letter, if_held: F64, if_missing: F64 }

pub type Prospect {
  pub readonly word: Text,
  pub readonly next: Letter,
  worth: F64,
  steps: List<Step>,
}

pub fn all_for(seat: Seat, board: Board) -> List<Prospect> {
  claim every prospect in result {
    words.listed.has(prospect.word)
      and words.next_letter(prospect.word, board.spelled) == prospect.next
  }

  claim every word in words.listed {
    if words.next_letter(word, board.spelled) is some(letter) {
      any prospect in result { prospect.next == letter }
    }
  }

  words.listed.filter_map(word => {
    next = try words.next_letter(word, board.spelled)
    Prospect { word, next, worth: F64(word.size), steps: steps_to(word, seat, board) }
  })
}

// The applause that a puppeteer with this rack can expect from aiming for the word.
pub fn Prospect.value_to(self, own: Rack) -> F64 {
  var value = @worth
  for step in @steps {
    value *= if own.has(step.letter) { step.if_held } else { step.if_missing }
  }

  value
}

fn steps_to(word: Str, seat: Seat, board: Board) -> List<Step> {
  var steps = List<Step>(), due = board.mover
  for at in board.spelled.size..word.size {
    steps.push(Step {
      letter: word[at],
      if_held: chance_played(word, at, due, other => if other == seat {
        1.0
      } else {
        usual_chance
      }),
      if_missing: chance_played(word, at, due, other => if other == seat {
        0.0
      } else {
        usual_chance
      }),
    })

    due = due.next()
  }

  steps
}

const usual_chance = F64(rack.full_size) / F64(rack.alphabet.size)

// The chance that a word's letter gets played when `due` is the first to have a go at it. A hand
// that lacks it has to play another letter if it can, so each fork in the list is a risk.
fn chance_played(word: Str, at: Size, due: Seat, chance_held: fn(Seat) -> F64) -> F64 {
  rivals = words.followers(word[..at]).letters().size - 1
  chance_stuck = (1.0 - usual_chance).pow(F64(rivals))
  var played = 0.0, still_waiting = 1.0
  for seat in [due, due.next(), due.next().next()] {
    played += still_waiting * chance_held(seat)
    still_waiting *= (1.0 - chance_held(seat)) * chance_stuck
  }

  played
}
