// Which moves a scene allows, the methods that make them, and all that a move does.
part of scene

pub fn Scene.is_your_turn(self) -> Bool { not @is_over() and @board.mover == :you }

// Plays the next letter of the word that the player has in mind, if that's allowed.
pub fn Scene.play_your_letter(edit self) -> Bool {
  spec next = if old @your_hope is some(word) {
    words.next_letter(word, old @board.spelled)
  } else {
    none
  }

  claim result == (old @is_your_turn() and next is some(letter) and old @racks.you.has(letter))
  claim if result {
    next is some(letter) and has_made(self, old self, :add(letter))
  } else {
    identical(self, old self)
  }

  if not @is_your_turn() { return false }
  word = @your_hope else return false
  letter = words.next_letter(word, @board.spelled) else return false
  if not @racks.you.has(letter) { return false }
  @commit(:add(letter))
  true
}

// Whether the player has no blank, and no letter that can continue a listed word.
pub fn Scene.has_to_hesitate(self) -> Bool {
  @standing.blanks == 0 and words.is_stuck(@racks.you, @board.spelled)
}

pub fn Scene.hesitate(edit self) -> Bool {
  claim result == old @is_your_turn()
  claim if result { has_made(self, old self, :hesitate) } else { identical(self, old self) }

  if not @is_your_turn() { return false }
  @commit(:hesitate)
  true
}

// Has the partner whose turn it is move. Returns false if it isn't a partner's turn.
pub fn Scene.let_partner_move(edit self) -> Bool {
  claim result == (not old @is_over() and old @board.mover != :you)
  claim if result {
    has_made(self, old self, old @partners_decision().move)
  } else {
    identical(self, old self)
  }

  if @is_over() or @board.mover == :you { return false }
  @commit(@partners_decision().move)
  true
}

fn Scene.partners_decision(self) -> partner.Decision {
  partner.take_turn(@racks.of(@board.mover), @board)
}

// Until the scene is over, the player may hesitate or play toward their hope, and a partner has to
// do as it has decided.
spec fn Scene.allows(self, move: Move) -> Bool {
  if @is_over() { return false }
  if @board.mover != :you { return move == @partners_decision().move }
  is_hoped_for =
    @your_hope is some(word) and words.next_letter(word, @board.spelled) == move.letter()
  match move {
    :add(letter) => is_hoped_for and @racks.you.has(letter)
    :blank(letter) =>
      is_hoped_for and not @racks.you.has(letter) and @board.spelled != "" and @standing.blanks > 0
    :hesitate => true
  }
}

// A letter continues the listed word that the mover hoped for. It comes from their own rack, unless
// the player lacks it and spends a blank on a word that has begun. A partner hesitates only when
// it's stuck, though the player is free to.
spec fn is_fair(turn: Turn) -> Bool {
  own = turn.racks.of(turn.mover)
  match turn.move {
    :add(letter) => own.has(letter) and continues_hope(turn, letter)
    :blank(letter) => turn.mover == :you
      and turn.standing.blanks > 0
      and turn.spelled != ""
      and not own.has(letter)
      and continues_hope(turn, letter)
    :hesitate => turn.mover == :you or words.is_stuck(own, turn.spelled)
  }
}

spec fn continues_hope(turn: Turn, letter: Letter) -> Bool {
  any word in words.listed {
    turn.hopes.of(turn.mover) == word and words.next_letter(word, turn.spelled) == letter
  }
}

fn Scene.commit(edit self, move: Move) {
  proved require @allows(move)
  claim has_made(self, old self, move)

  var turn = @turn_for(move)
  prove is_fair(turn) and has_real_hopes(turn)
  prove every seat: Seat { board.could_have_held(@racks.of(seat), seat, move, @board) }
  @racks.of(turn.mover) = move.leaves(@racks.of(turn.mover))

  // The word can still be finished, as the one that the mover hoped for.
  proof if move.letter() is some(letter) and turn.hopes.of(turn.mover) is some(word) {
    words.stays_within_reach(word, turn.spelled, letter)
  }

  turn.ending = @board.apply(move)
  proof if turn.ending is some(:finished(word)) { words.no_word_is_one_letter(word) }
  @standing = @standing.after(move, turn.ending)
  if turn.ending is none {
    @your_hope = hope_at(@board.spelled, @your_hope)
  } else {
    @your_hope = none
    @racks = draws.refilled_racks(@racks, edit @bag)
  }

  prove every seat: Seat { @board.hunches.of(seat).allows(@racks.of(seat)) } by {
    cases turn.ending is none
  }

  @correction = none
  @turns.push(turn)
}

// All that a move does to a scene.
spec fn has_made(after: Scene, before: Scene, move: Move) -> Bool {
  has_recorded(after, before, move)
    and after.turns.last() is some(turn)
    and board.has_advanced(after.board, before.board, move, turn.ending)
    and requests.has_settled(after.standing, before.standing, move, turn.ending)
    and has_moved_tiles(after, before, move)
    and has_kept_hope(after, before)
    and after.correction is none
}

spec fn has_ended_word(after: Scene, before: Scene) -> Bool {
  after.board.endings.size > before.board.endings.size
}

// A claim can't call a function that edits its argument, so it calls this.
fn Scene.after(take self, move: Move) -> Scene {
  proved require @allows(move)

  var next = self
  next.commit(move)
  next
}
