// What a card or a bar shows as certain is true of the hidden racks.
part of scene

// What a partner's card says for certain about a rack is true.
pub proof fn cards_never_mislead(scene: Scene, seat: Seat, letter: Letter) {
  spec percent = scene.board.hunches.of(seat).percent(letter)
  claim if percent == 0 { not scene.racks.of(seat).has(letter) }
  claim if percent == 100 { scene.racks.of(seat).has(letter) }
}

// Under a full bar, the hand really will have the tile when its turn comes, and under an empty one
// it won't.
pub proof fn bars_never_mislead(scene: Scene, word: Str, at: Size) {
  require word.starts_with(scene.board.spelled) and scene.board.spelled.size + at < word.size

  spec needs = hints.needs(word, scene.your_rack(), scene.board)
  spec need = needs[at]
  spec will_hold = scene.racks.of(need.due).has(need.letter)
    and not hints.uses_up(needs[..at], need.due, need.letter)
  claim if need.percent == 0 { not will_hold }
  claim if need.percent == 100 { will_hold }

  cards_never_mislead(scene, need.due, need.letter)
}
