// What goes into the record, and who may learn what. The partners' racks and hopes are private to
// scene.stet and its parts. The four `pub` methods here, and `correctable_opening`, are all that
// the page can learn of their racks and the record.
part of scene

// The record of a move that's about to be made.
fn Scene.turn_for(self, move: Move) -> Turn {
  hopes = BySeat { you: @hope_of(:you), ines: @hope_of(:ines), otto: @hope_of(:otto) }
  Turn {
    mover: @board.mover,
    spelled: @board.spelled,
    move,
    hopes,
    racks: @racks,
    standing: @standing,
    ending: none,
    correction: @correction,
  }
}

// There's one more turn in the record, and it has the racks, hopes, requests and correction from
// just before the move.
spec fn has_recorded(after: Scene, before: Scene, move: Move) -> Bool {
  after.turns.size == before.turns.size + 1
    and after.turns.last() is some(turn)
    and turn.move == move
    and turn.mover == before.board.mover
    and turn.spelled == before.board.spelled
    and turn.racks == before.racks
    and turn.standing == before.standing
    and turn.correction == before.correction
    and turn.hopes.you == before.your_hope
    and every seat: Seat { turn.hopes.of(seat) == before.hope_of(seat) }
}

pub fn Scene.your_rack(self) -> Rack { @racks.you }

pub fn Scene.plays(self) -> List<Play> {
  claim record.is_public_part(result, @turns)

  record.in_public(@turns)
}

// The whole record, for the replay. It's empty until the scene is over.
pub fn Scene.revealed(self) -> List<Turn> {
  claim if @board.endings.size < words_due(self) { result.is_empty() } else { result == @turns }

  if @is_over() { @turns } else { [] }
}

// This is only for telling whether a scene has come back as it was, and is never shown.
pub fn Scene.fingerprint(self) -> Text {
  fingerprint.of(@turns, @racks, @your_hope, @standing.asked, correction: @correction)
}

// Until the scene is over, what the page can read is the same whatever the partners hold and hope
// for, so long as the audience has seen the same play.
pub proof fn page_cannot_peek(one: Scene, other: Scene, seen: [Play]) {
  require not one.is_over() and not other.is_over()
  require record.is_public_part(seen, one.turns) and record.is_public_part(seen, other.turns)
  require one.racks.you == other.racks.you
  claim one.plays() == other.plays()
  claim one.revealed() == other.revealed() and one.your_rack() == other.your_rack()
}

// A partner moves and hopes in the same way whatever the other racks, the bag, the requests, the
// player's blanks, hope and correction, and the earlier hopes may be.
pub proof fn partners_cannot_peek(one: Scene, other: Scene, seat: Seat) {
  require seat != :you and identical(one.board, other.board)
  require one.racks.of(seat) == other.racks.of(seat)
  claim one.hope_of(seat) == other.hope_of(seat)
  claim if one.board.mover == seat { one.partners_decision() == other.partners_decision() }
}
