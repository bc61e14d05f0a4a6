// Correcting the player's opening, until Ines answers it.
part of scene

// The word that the player's opening letter counts as played for, until Ines answers it.
pub fn Scene.correctable_opening(self) -> Text? {
  claim (result is not none) == awaits_answer(@turns)
  claim if result is some(word) and @correction is none {
    @turns.last() is some(turn) and turn.hopes.you == word
  }

  played_for = try unanswered_opening(@turns)
  @correction else played_for
}

// Makes `word` the player's hope, and the one that they opened for, if they can still correct that.
pub fn Scene.correct_opening(edit self, word: Str) -> Bool {
  claim result == (awaits_answer(@turns) and words.is_within_reach(word, @board.spelled))
  claim if result {
    @your_hope == word and @correctable_opening() == word
  } else {
    identical(self, old self)
  }

  claim identical(self, Scene { ..old self, your_hope: @your_hope, correction: @correction })

  played_for = unanswered_opening(@turns) else return false
  @hope_for(word)
  if @your_hope != word { return false }
  @correction = if word == played_for { none } else { word }
  true
}

// If the latest move is the player's first letter of a word, this is what they hoped for by it.
fn unanswered_opening(turns: [Turn]) -> Text? {
  turn = try turns.last()
  is_opening = turn.mover == :you and turn.spelled.is_empty() and turn.move != :hesitate
  if is_opening { turn.hopes.you } else { none }
}

// The latest move is the player's, and it put a word's first letter down.
spec fn awaits_answer(turns: [Turn]) -> Bool {
  turns.last() is some(turn) and turn.mover == :you and turn.spelled == "" and turn.move is :add(_)
}
