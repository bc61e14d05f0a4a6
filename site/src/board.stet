// The public play: all that someone in the audience could see. It holds no racks and no hopes.
import ./hunch { Hunch }
import ./prospect
import ./rack { Letter, Rack }
import ./seat { BySeat, Seat }
import ./words

pub const words_in_scene = 7

pub type Move = add(Letter) | hesitate

pub fn Move.is_possible_with(self, own: Rack) -> Bool {
  match self {
    :add(letter) => own.has(letter)
    :hesitate => true
  }
}

pub fn Move.leaves(self, own: Rack) -> Rack {
  match self {
    :add(letter) => own.minus(letter)
    :hesitate => own
  }
}

// How an attempt at a word came to an end. A dropped one keeps the letters that it had reached.
pub type Ending = finished(Text) | dropped(Text)

pub type Board {
  pub readonly mover: Seat = :you,
  pub readonly spelled: Text = "",
  // How many have hesitated since the last letter.
  pub readonly hesitations: Int = 0,
  pub readonly endings: List<Ending> = [],
  // What anyone could work out about each rack from the moves so far.
  pub readonly hunches: BySeat<Hunch> = BySeat { you: Hunch(), ines: Hunch(), otto: Hunch() },
}
  claim 0 <= @hesitations < 3
  claim every ending in @endings {
    if ending is :finished(word) { words.listed.has(word) }
  }

pub fn Board.new() -> Board { Board {} }

pub fn Board.is_over(self) -> Bool { @endings.size >= words_in_scene }

pub fn Board.has_finished(self, word: Str) -> Bool { @endings.has(:finished(word)) }

// Everyone sees that a tile is drawn, but not which.
pub fn Board.see_draw(edit self, seat: Seat) { @hunches.of(seat) = @hunches.of(seat).after_draw() }

// A letter joins the end of the word, which is finished as soon as it's a listed one. A third
// hesitation in a row drops it. Either way the next word starts from nothing.
pub spec fn has_advanced(after: Board, before: Board, move: Move, ending: Ending?) -> Bool {
  letters = if move is :add(letter) { "{before.spelled}{Char(letter)}" } else { before.spelled }
  is_finished = move != :hesitate and words.listed.has(letters)
  is_dropped = move == :hesitate and before.hesitations == 2
  after.mover == before.mover.next()
    and match ending {
      some(:finished(word)) => is_finished and word == letters
      some(:dropped(word)) => is_dropped and word == letters
      none => not is_finished and not is_dropped
    }
    and match ending {
      some(last) =>
        after.endings == before.endings + [last] and after.spelled == "" and after.hesitations == 0
      none => after.endings == before.endings
        and after.spelled == letters
        and after.hesitations == if move == :hesitate { before.hesitations + 1 } else { 0 }
    }
}

// Makes the mover's move and passes the turn on. Returns how the word ended, if it did.
pub fn Board.apply(edit self, move: Move) -> Ending? {
  claim has_advanced(self, old self, move, result)

  hunch = @hunches.of(@mover).after_move(move, prospect.all_for(@mover, self), @mover == :you)
  @hunches.of(@mover) = hunch
  @mover = @mover.next()
  var ending: Ending? = none
  match move {
    :add(letter) => {
      @spelled += rack.name(letter)
      @hesitations = 0
      if words.listed.has(@spelled) { ending = :finished(@spelled) }
    }
    :hesitate => {
      @hesitations += 1
      if @hesitations == 3 { ending = :dropped(@spelled) }
    }
  }

  if ending is some(last) {
    @endings.push(last)
    @spelled = ""
    @hesitations = 0
    for seat in Seat.all { @hunches.of(seat).forget_meanings() }
  }

  ending
}
