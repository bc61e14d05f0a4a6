// What each word within reach promises a puppeteer. A prospect is worked out from the public board
// alone, and a rack comes into it only at the end, in `value_to`.
import ./board { Board }
import ./rack { Letter, Rack }
import ./seat { BySeat, Seat }
import ./words

// A letter that a word still needs, with the chance that it gets played each time that it's needed
// if the puppeteer holds it, and if they don't.
data LetterChance { letter: Letter, if_held: F64, if_missing: F64 }

pub type Prospect {
  pub readonly word: Text,
  pub readonly next: Letter,
  worth: F64,
  chances: List<LetterChance>,
}

pub fn all_for(seat: Seat, board: Board) -> List<Prospect> {
  claim every prospect in result {
    words.listed.has(prospect.word)
      and words.next_letter(prospect.word, board.spelled) == prospect.next
  }

  claim every word in words.listed {
    if words.next_letter(word, board.spelled) is some(letter) {
      any prospect in result { prospect.next == letter }
    }
  }

  words.listed.filter_map(word => {
    next = try words.next_letter(word, board.spelled)
    Prospect {
      word,
      next,
      worth: worth_of(word, seat, board),
      chances: letter_chances(word, seat, board),
    }
  })
}

// The applause that a puppeteer with this rack can expect from aiming for the word.
pub fn Prospect.value_to(self, own: Rack) -> F64 {
  var value = @worth
  for chance in @chances {
    value *= if own.has(chance.letter) { chance.if_held } else { chance.if_missing }
  }

  value
}

// A puppeteer likes a long word, and one that the others seem to mean. The player's meaning counts
// for the most.
fn worth_of(word: Str, seat: Seat, board: Board) -> F64 {
  var sympathy = 1.0
  for other in Seat.all {
    if other == seat { continue }
    sympathy += board.hunches.of(other).chance_meant(word) * if other == :you { 3.0 } else { 1.5 }
  }

  sympathy * if board.has_finished(word) { 1.0 } else { F64(word.size) }
}

// A place in a word: its letter, the hand that has the first go at it, the other letters that would
// fit there, and the tiles that each hand will have used up by then if nobody hesitates.
data Place { letter: Letter, due: Seat, rivals: Rack, used: BySeat<Rack> }

fn places_left(word: Str, board: Board) -> List<Place> {
  var places = List<Place>(), due = board.mover
  var used = BySeat { you: Rack(), ines: Rack(), otto: Rack() }
  for at in board.spelled.size..word.size {
    letter = word[at]
    rivals = words.followers(word.first_bytes(at)).minus(letter)
    places.push(Place { letter, due, rivals, used })
    used.of(due) = used.of(due).plus(letter)
    due = due.next()
  }

  places
}

// The places aren't grouped in a Map. To the prover a Map can fill up, and then every claim about a
// scene has to assume that a partner's decision returns.
fn letter_chances(word: Str, seat: Seat, board: Board) -> List<LetterChance> {
  places = places_left(word, board)
  var chances = List<LetterChance>()
  for place in places {
    letter = place.letter
    if chances.any(chance => chance.letter == letter) { continue }
    alike = places.filter(other => other.letter == letter)
    chances.push(LetterChance {
      letter,
      if_held: chance_played(alike, chances_held(letter, board, seat, 1.0), board),
      if_missing: chance_played(alike, chances_held(letter, board, seat, 0.0), board),
    })
  }

  chances
}

fn chances_held(letter: Letter, board: Board, own_seat: Seat, own_chance: F64) -> BySeat<F64> {
  var held = BySeat { you: own_chance, ines: own_chance, otto: own_chance }
  for seat in Seat.all {
    if seat != own_seat { held.of(seat) = board.hunches.of(seat).chance_of(letter) }
  }

  held
}

// The chance that a letter gets played in all of its places, given each hand's chance of holding
// it. A hand that lacks it has to play a rival letter if it can, so each fork in the list is a
// risk.
fn chance_played(places: [Place], held: BySeat<F64>, board: Board) -> F64 {
  place = places.first() else return 1.0
  var played = 0.0, still_waiting = 1.0, held_later = held
  for seat in [place.due, place.due.next(), place.due.next().next()] {
    // A hand that has had its go either lacked the letter or has played its only tile.
    held_later.of(seat) = 0.0
    played += still_waiting * held.of(seat) * chance_played(places[1..], held_later, board)
    still_waiting *= 1.0 - held.of(seat)
    for rival in place.rivals.letters() {
      if place.used.of(seat).has(rival) { continue }
      still_waiting *= 1.0 - board.hunches.of(seat).chance_of(rival)
    }
  }

  played
}
