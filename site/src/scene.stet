// A whole scene: the public board, the three hidden racks, and the record of every turn.
//
// Each of its rules has a part in scene/, with that rule's code, spec functions and proofs. They're
// parts and not modules so that the racks and hopes can stay private. A claim on the type has to
// stand below it, so those are here, under the name of their part.
import random
import ./board { Board, Ending, Move }
import ./draws
import ./fingerprint
import ./hints
import ./partner
import ./rack { Letter, Rack }
import ./record { Play, Turn }
import ./requests { Rules, Standing }
import ./seat { BySeat, Seat }
import ./words { Gesture }

part scene/moves, scene/tiles, scene/hopes, scene/corrections
part scene/blanks, scene/encore, scene/secrets, scene/certainties

pub type Scene {
  pub readonly board: Board,
  // The word that the player has in mind. It's forgotten once it's out of reach.
  pub readonly your_hope: Text? = none,
  pub readonly standing: Standing,
  // The word that the player has put in place of the one that they've just opened for. It goes into
  // the record with Ines's answer.
  correction: Text? = none,
  turns: List<Turn> = [],
  racks: BySeat<Rack>,
  bag: random.Rng,
}
  // Moves (scene/moves.stet)
  claim every turn in @turns { is_fair(turn) }
  // The word so far can always be finished.
  claim any word in words.listed { words.is_within_reach(word, @board.spelled) }
  // The board holds nothing private. Every deal begins with the same one, and only a move changes
  // it, in a way that depends on nothing else.
  claim every method {
    match @turns[(old @turns).size..] {
      [] => identical(@board, old @board)
      [turn] => identical(@board, (old @board).after(turn.move))
      else => false
    }
  }
  // Any method, even one that's added later, either makes one legal move or changes only the
  // player's hope and the correction.
  claim every method {
    if @turns[(old @turns).size..] is [turn] {
      (old self).allows(turn.move) and has_made(self, old self, turn.move)
    } else {
      identical(self, Scene { ..old self, your_hope: @your_hope, correction: @correction })
    }
  }

  // Tiles (scene/tiles.stet)
  // Each word begins with eight tiles on every rack, and a rack is short by just those it has
  // played.
  claim every seat: Seat {
    if @board.spelled.is_empty() { @racks.of(seat).letters().size == 8 }
  }
  claim every seat: Seat {
    @racks.of(seat).size() + @board.played.of(seat) == rack.full_size
  }
  claim every seat: Seat { @racks.of(seat).is_within(rack.every_letter) }

  // Hopes (scene/hopes.stet)
  claim every turn in @turns { has_real_hopes(turn) }
  claim if @your_hope is some(word) { words.is_within_reach(word, @board.spelled) }

  // Corrections (scene/corrections.stet)
  // Only the player's opening letter is ever corrected, to a word that begins with it, and only
  // before it's answered.
  claim if @correction is some(word) {
    awaits_answer(@turns) and words.is_within_reach(word, @board.spelled)
  }
  claim every at, turn in @turns {
    if turn.correction is some(word) {
      awaits_answer(@turns[..at]) and words.is_within_reach(word, turn.spelled)
    }
  }
  claim if awaits_answer(@turns) { @board.mover == :ines and @board.spelled != "" }
  // Ines's answer settles which word can earn the double, as the one that the page was showing.
  // From then until the next word, nothing changes it, and nor does anything in a partner's word.
  claim every method {
    if old @correctable_opening() is some(word) and @turns.size > (old @turns).size {
      record.first_meant(@turns) == word and @correctable_opening() is none
    }
  }
  claim every method {
    if (old @board).spelled != "" and old @correctable_opening() is none {
      record.first_meant(@turns) == record.first_meant(old @turns)
        and @correctable_opening() is none
    }
  }

  // Blanks (scene/blanks.stet)
  // Every blank that was given has been played or is still in hand, and no other was played.
  claim @standing.blanks >= 0
  claim @standing.blanks + @turns.count(turn => turn.move is :blank(_))
    == Int(not @standing.asked.is_empty())
      + @turns.count(turn => turn.standing.met_by(turn.ending) is not none)

  // Requests and the encore (scene/encore.stet)
  // A request is met once a word with its gesture has been finished, whoever played it, and just
  // one turn is paid for that.
  claim every gesture: Gesture {
    @standing.met.has(gesture)
      == (@standing.asked.has(gesture) and @board.endings.any(ending => performs(ending, gesture)))
  }
  claim every gesture: Gesture {
    @turns.count(turn => turn.standing.met_by(turn.ending) == gesture)
      == Int(@standing.met.has(gesture))
  }
  // Nothing is asked for later.
  claim every method { @standing.asked == (old @standing).asked }
  // There are never more than seven words, but for an encore.
  claim @board.endings.size <= words_due(self)

  // The record (scene/secrets.stet)
  // A turn that has been recorded is never revised or removed.
  claim every method {
    @turns.size >= (old @turns).size and @turns[..(old @turns).size] == old @turns
  }

  // Cards and bars (scene/certainties.stet)
  // No hunch ever loses sight of the true rack.
  claim every seat: Seat { @board.hunches.of(seat).allows(@racks.of(seat)) }

// The same deal always begins with the same racks.
pub fn Scene.new(deal: Int, rules: Rules = :with_requests) -> Scene {
  claim identical(result.board, Board())
  claim result.turns.is_empty() and result.your_hope is none
  claim result.standing == Standing(deal, rules)

  var bag = random.new(deal)
  racks = draws.refilled_racks(BySeat { you: Rack(), ines: Rack(), otto: Rack() }, edit bag)
  Scene { board: Board(), standing: Standing(deal, rules), racks, bag }
}
