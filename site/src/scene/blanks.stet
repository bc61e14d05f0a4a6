// Playing a blank. requests.stet counts those that are given and spent.
part of scene

// The letter that the player could play a blank as just now.
pub fn Scene.letter_for_blank(self) -> Letter? {
  claim every letter: Letter { (result == letter) == @allows(:blank(letter)) }

  if not @is_your_turn() or @standing.blanks <= 0 or @board.spelled.is_empty() { return none }
  letter = try words.next_letter(try @your_hope, @board.spelled)
  if @racks.you.has(letter) { none } else { letter }
}

pub fn Scene.play_blank(edit self) -> Bool {
  claim result == (old @letter_for_blank() is not none)
  claim if old @letter_for_blank() is some(letter) {
    has_made(self, old self, :blank(letter))
  } else {
    identical(self, old self)
  }

  letter = @letter_for_blank() else return false
  @commit(:blank(letter))
  true
}
