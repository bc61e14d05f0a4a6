// The record of a scene's turns, and the part of it that everyone may see while the scene is on.
import ./board { Ending, Move }
import ./rack { Rack }
import ./requests { Standing }
import ./seat { BySeat, Seat }
import ./words { Gesture }

// One turn, with the letters, racks, hopes and requests as they stood when the mover decided.
pub data Turn {
  mover: Seat,
  spelled: Text,
  move: Move,
  hopes: BySeat<Text?>,
  racks: BySeat<Rack>,
  standing: Standing,
  ending: Ending?,
  // The word that the player had corrected their opening to, if this turn answers that opening. The
  // opening's own turn is never revised.
  correction: Text? = none,
}

// A turn as the audience saw it. All that it tells of anyone's hope is whether a word that it
// finished was the one that was first meant, which the applause depends on.
pub data Play {
  mover: Seat,
  spelled: Text,
  move: Move,
  ending: Ending?,
  is_as_meant: Bool,
  request_met: Gesture?,
}

pub fn in_public(turns: [Turn]) -> List<Play> {
  claim is_public_part(result, turns)

  List.filled_by(turns.size, at => {
    Turn { mover, spelled, move, standing, ending, .. } = turns[at]
    is_as_meant = ending is some(:finished(word)) and first_meant(turns[..=at]) == word
    Play { mover, spelled, move, ending, is_as_meant, request_met: standing.met_by(ending) }
  })
}

// The word that the latest first letter counts as played for. The player may hesitate before any
// letter is down, and then the next hand opens.
pub fn first_meant(turns: [Turn]) -> Text? {
  claim every word: Text { (result == word) == was_opened_for(word, turns) }

  at = try turns.find_last_where(turn => turn.spelled.is_empty())
  if turns.get(at + 1)?.correction is some(word) { return word }
  turns[at].hopes.of(turns[at].mover)
}

// A word is marked for the double just when it's the one word that its opening counts for.
pub proof fn one_word_earns_double(turns: [Turn], at: Size) {
  require at < turns.size
  claim in_public(turns)[at].is_as_meant
    == (turns[at].ending is some(:finished(word)) and first_meant(turns[..=at]) == word)
}

pub spec fn is_public_part(plays: [Play], turns: [Turn]) -> Bool {
  plays.size == turns.size and every at, turn in turns {
    plays[at] == Play {
      mover: turn.mover,
      spelled: turn.spelled,
      move: turn.move,
      ending: turn.ending,
      is_as_meant: turn.ending is some(:finished(word)) and was_opened_for(word, turns[..=at]),
      request_met: turn.standing.met_by(turn.ending),
    }
  }
}

// The last move on an empty board had been corrected to `word` when it was answered, or else it
// wasn't corrected and its mover was hoping for `word`.
spec fn was_opened_for(word: Str, turns: [Turn]) -> Bool {
  any at, turn in turns {
    is_corrected = at + 1 < turns.size and turns[at + 1].correction is not none
    turn.spelled == ""
      and (if is_corrected { turns[at + 1].correction } else { turn.hopes.of(turn.mover) }) == word
      and every later in at + 1..turns.size { turns[later].spelled != "" }
  }
}
