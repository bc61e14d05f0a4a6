// The public play: all that a partner gets to see. It holds no racks, hopes or
// requests, and so can't tell when the scene is over.
import ./hunch { Hunch, could_make }
import ./prospect
import ./rack { Letter, Rack }
import ./seat { BySeat, Seat }
import ./words

// A blank stands for a letter that isn't on its player's rack. Everyone sees that it's a blank.
pub type Move = add(Letter) | blank(Letter) | hesitate

pub fn Move.letter(self) -> Letter? {
  match self {
    :add(letter) | :blank(letter) => letter
    :hesitate => none
  }
}

pub fn Move.is_possible_with(self, own: Rack) -> Bool {
  match self {
    :add(letter) => own.has(letter)
    :blank(letter) => not own.has(letter)
    :hesitate => true
  }
}

pub fn Move.leaves(self, own: Rack) -> Rack {
  match self {
    :add(letter) => own.minus(letter)
    :blank(_) | :hesitate => own
  }
}

// How an attempt at a word came to an end. A dropped one keeps the letters that it had reached.
pub type Ending = finished(Text) | dropped(Text)

const none_played = BySeat<Size> { you: 0, ines: 0, otto: 0 }

pub type Board {
  pub readonly mover: Seat = :you,
  pub readonly spelled: Text = "",
  // How many have hesitated since the last letter.
  pub readonly hesitations: Int = 0,
  pub readonly endings: List<Ending> = [],
  // How many tiles each hand has put into the word, and so will draw when it ends. A blank
  // isn't one of them.
  pub readonly played: BySeat<Size> = none_played,
  // What anyone could work out about each rack from the moves so far.
  pub readonly hunches: BySeat<Hunch>,
}
  claim 0 <= @hesitations < 3
  claim @played.you + @played.ines + @played.otto <= @spelled.size
  claim every ending in @endings {
    if ending is :finished(word) { words.listed.has(word) }
  }

// The board once the racks have been dealt.
pub fn Board.new() -> Board {
  claim result.mover == :you and result.spelled == "" and result.endings.is_empty()
  claim every seat: Seat {
    every own: Rack {
      if own.could_follow(Rack(), rack.full_size) { result.hunches.of(seat).allows(own) }
    }
  }

  dealt = Hunch().at_new_word(rack.full_size)
  Board { hunches: BySeat { you: dealt, ines: dealt, otto: dealt } }
}

pub fn Board.has_finished(self, word: Str) -> Bool { @endings.has(:finished(word)) }

// A tile or a blank joins the end of the word, which is finished as soon as it's a listed one. A
// third hesitation in a row drops it. Either way the next word starts from nothing.
pub spec fn has_advanced(after: Board, before: Board, move: Move, ending: Ending?) -> Bool {
  letters = if move is :add(letter) | :blank(letter) {
    "{before.spelled}{Char(letter)}"
  } else {
    before.spelled
  }

  is_finished = move != :hesitate and words.listed.has(letters)
  is_dropped = move == :hesitate and before.hesitations == 2
  after.mover == before.mover.next()
    and match ending {
      some(:finished(word)) => is_finished and word == letters
      some(:dropped(word)) => is_dropped and word == letters
      none => not is_finished and not is_dropped
    }
    and match ending {
      some(last) =>
        after.endings == before.endings + [last] and after.spelled == "" and after.hesitations == 0
      none => after.endings == before.endings
        and after.spelled == letters
        and after.hesitations == if move == :hesitate { before.hesitations + 1 } else { 0 }
    }
}

// Makes the mover's move and passes the turn on. Returns how the word ended, if it did.
pub fn Board.apply(edit self, move: Move) -> Ending? {
  claim has_advanced(self, old self, move, result)
  claim every seat: Seat {
    result is not none or @played.of(seat) == played_after(move, seat, old self)
  }

  // The mover's card shows that the tile is gone, or that they had none and so played a blank.
  claim if result is none and move is :add(letter) | :blank(letter) {
    @hunches.of(old @mover).percent(letter) == 0
  }

  // A partner's hesitation shows on its card too, which rules out every letter that would have
  // fitted.
  claim if result is none and move == :hesitate and old @mover != :you {
    every word in words.listed {
      if words.next_letter(word, old @spelled) is some(letter) {
        @hunches.of(old @mover).percent(letter) == 0
      }
    }
  }

  // Whichever rack a hand had, if it could have made the move, its hunch allows what it holds next.
  claim every seat: Seat {
    every own: Rack {
      if could_have_held(own, seat, move, old self) {
        kept = if seat == old @mover { move.leaves(own) } else { own }
        draws = played_after(move, seat, old self)
        if result is none {
          @hunches.of(seat).allows(kept)
        } else {
          every later: Rack {
            if later.could_follow(kept, draws) { @hunches.of(seat).allows(later) }
          }
        }
      }
    }
  }

  hunch = @hunches.of(@mover).after_move(move, prospect.all_for(@mover, self), @mover == :you)
  @hunches.of(@mover) = hunch
  if move is :add(_) { @played.of(@mover) += 1 }
  @mover = @mover.next()
  var ending: Ending? = none
  match move {
    :add(letter) | :blank(letter) => {
      @spelled += rack.name(letter)
      @hesitations = 0
      if words.listed.has(@spelled) { ending = :finished(@spelled) }
    }
    :hesitate => {
      @hesitations += 1
      if @hesitations == 3 { ending = :dropped(@spelled) }
    }
  }

  if ending is some(last) {
    @endings.push(last)
    @spelled = ""
    @hesitations = 0

    // Everyone sees how many tiles are drawn, but not which.
    @hunches = BySeat {
      you: @hunches.you.at_new_word(@played.you),
      ines: @hunches.ines.at_new_word(@played.ines),
      otto: @hunches.otto.at_new_word(@played.otto),
    }

    @played = none_played
  }

  ending
}

// The next board, as anyone in the audience could work it out from this one and the move.
pub fn Board.after(self, move: Move) -> Board {
  var next = self
  _ = next.apply(move)
  next
}

spec fn played_after(move: Move, seat: Seat, before: Board) -> Int {
  before.played.of(seat) + Int(seat == before.mover and move is :add(_))
}

pub spec fn could_have_held(own: Rack, seat: Seat, move: Move, before: Board) -> Bool {
  before.hunches.of(seat).allows(own)
    and (seat != before.mover
      or could_make(own, move, prospect.all_for(seat, before), seat == :you))
}
