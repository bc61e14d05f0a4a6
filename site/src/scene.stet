// A whole scene: the public board, the three hidden racks, and the record of every turn.
import random
import ./board { Board, Ending, Move }
import ./partner
import ./rack { Letter, Rack }
import ./seat { BySeat, Seat }
import ./words

// One turn, with the letters, racks and hopes as they stood when the mover decided.
pub data Turn {
  mover: Seat,
  spelled: Text,
  move: Move,
  hopes: BySeat<Text?>,
  racks: BySeat<Rack>,
  ending: Ending?,
}

// A letter comes from the mover's own rack, and continues the listed word that they hoped for. A
// partner hesitates only when it's stuck, though the player is free to.
spec fn is_fair(turn: Turn) -> Bool {
  own = turn.racks.of(turn.mover)
  match turn.move {
    :add(letter) => own.has(letter) and any word in words.listed {
      turn.hopes.of(turn.mover) == word and words.next_letter(word, turn.spelled) == letter
    }
    :hesitate => turn.mover == :you or words.is_stuck(own, turn.spelled)
  }
}

pub type Scene {
  pub readonly board: Board = Board(),
  pub readonly turns: List<Turn> = [],
  // The word that the player has in mind. It's forgotten once it's out of reach.
  pub readonly wish: Text? = none,
  racks: BySeat<Rack>,
  bag: random.Rng,
}
  claim every turn in @turns { is_fair(turn) }
  // No hunch ever loses sight of the true rack.
  claim every seat: Seat { @board.hunches.of(seat).allows(@racks.of(seat)) }
  claim if @wish is some(word) { words.listed.has(word) }
  // A turn that has been recorded is never revised or removed.
  claim every method {
    @turns.size >= (old @turns).size and @turns[..(old @turns).size] == old @turns
  }

// The same deal always begins with the same racks.
pub fn Scene.new(deal: Int) -> Scene {
  var scene = Scene {
    racks: BySeat { you: Rack(), ines: Rack(), otto: Rack() },
    bag: random.new(deal),
  }

  scene.refill_racks()
  scene
}

// What the page says for certain about a rack is true.
pub proof fn hunches_are_sound(scene: Scene, seat: Seat, letter: Letter) {
  claim if scene.board.hunches.of(seat).percent(letter) == 0 {
    not scene.racks.of(seat).has(letter)
  }

  claim if scene.board.hunches.of(seat).percent(letter) == 100 { scene.racks.of(seat).has(letter) }
}

// The partners' racks are private to this file until they're read back from `turns`.
pub fn Scene.your_rack(self) -> Rack { @racks.you }

pub fn Scene.is_your_turn(self) -> Bool { not @board.is_over() and @board.mover == :you }

// The player may change their mind at any time, but only to a word that's within reach.
pub fn Scene.hope_for(edit self, word: Str) {
  if words.listed.has(word) and words.next_letter(word, @board.spelled) is not none { @wish = word }
}

// Plays the next letter of the word that the player has in mind, if that's allowed.
pub fn Scene.play_your_letter(edit self) -> Bool {
  claim if not result { identical(self, old self) }
  claim if result {
    old @is_your_turn() and @turns.last()?.hopes.you == old @wish
  }

  if not @is_your_turn() { return false }
  word = @wish else return false
  letter = words.next_letter(word, @board.spelled) else return false
  if not @racks.you.has(letter) { return false }
  @commit(:add(letter), @hopes_now())
  true
}

pub fn Scene.hesitate(edit self) -> Bool {
  claim result == old @is_your_turn()
  claim if not result { identical(self, old self) }

  if not @is_your_turn() { return false }
  @commit(:hesitate, @hopes_now())
  true
}

// Has the partner whose turn it is move. Returns false if it isn't a partner's turn.
pub fn Scene.let_partner_move(edit self) -> Bool {
  spec mover = old @board.mover
  spec decision = partner.take_turn(old @racks.of(mover), old @board)
  claim result == (not old @board.is_over() and mover != :you)
  claim if result {
    @turns.last() is some(turn) and turn.move == decision.move and turn.hopes == old @hopes_now()
  } else {
    identical(self, old self)
  }

  if @board.is_over() or @board.mover == :you { return false }
  @commit(partner.take_turn(@racks.of(@board.mover), @board).move, @hopes_now())
  true
}

fn Scene.hopes_now(self) -> BySeat<Text?> {
  BySeat { you: @wish, ines: @hope_of_partner(:ines), otto: @hope_of_partner(:otto) }
}

fn Scene.hope_of_partner(self, seat: Seat) -> Text? {
  if seat == @board.mover {
    partner.take_turn(@racks.of(seat), @board).hope
  } else {
    partner.hope_while_watching(seat, @racks.of(seat), @board)
  }
}

fn Scene.commit(edit self, move: Move, take hopes: BySeat<Text?>) {
  proved require @board.mover == :you
    or move == partner.take_turn(@racks.of(@board.mover), @board).move
  proved require is_fair(Turn {
    mover: @board.mover,
    spelled: @board.spelled,
    move,
    hopes,
    racks: @racks,
    ending: none,
  })

  var turn = Turn {
    mover: @board.mover,
    spelled: @board.spelled,
    move,
    hopes,
    racks: @racks,
    ending: none,
  }

  @racks.of(turn.mover) = move.leaves(@racks.of(turn.mover))
  turn.ending = @board.apply(move)
  if turn.ending is not none { @refill_racks() }

  if @wish is some(word)
      and (turn.ending is not none or words.next_letter(word, @board.spelled) is none) {
    @wish = none
  }

  @turns.push(turn)

  // With one word left, there's nothing else that the player could be hoping for.
  if words.within_reach(@board.spelled) is [only] { @hope_for(only) }
}

fn Scene.refill_racks(edit self) {
  for seat in Seat.all {
    for _ in @racks.of(seat).letters().size..rack.full_size {
      choices = @racks.of(seat).missing()
      drawn = @bag.weighted(choices.map(words.frequency)) else panic("every letter is in some word")
      @give(seat, choices[drawn])
    }
  }
}

fn Scene.give(edit self, seat: Seat, letter: Letter) {
  proved require @racks.of(seat).missing().has(letter)

  @racks.of(seat) = @racks.of(seat).plus(letter)
  @board.see_draw(seat)
}
