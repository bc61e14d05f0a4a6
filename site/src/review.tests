import ./rack { Rack }
import ./record { Turn }
import ./requests { Standing }
import ./seat { BySeat }

// The record of `moves`, in which a dot is a hesitation. Whoever moves hopes for `meant`.
fn record_of(moves: Str, meant: Str, ending: Ending) -> List<Turn> {
  List.filled_by(moves.size, at => {
    mover = Seat.all[at % 3]
    var hopes = BySeat<Text?> { you: none, ines: none, otto: none }
    hopes.of(mover) = meant
    Turn {
      mover,
      spelled: moves[..at].replace(".", ""),
      move: if moves[at] == '.' { :hesitate } else { :add(moves[at]) },
      hopes,
      racks: BySeat { you: Rack(), ines: Rack(), otto: Rack() },
      standing: Standing(1, :original),
      ending: if at == moves.size - 1 { some(ending) } else { none },
    }
  })
}

fn plays_for(moves: Str, meant: Str, ending: Ending) -> List<Play> {
  record.in_public(record_of(moves, meant, ending))
}

test "a word earns one for each letter, doubled if its opener meant it, and only one if it's a repeat" {
  found = attempts(
    plays_for("WREN", "WISH", :finished("WREN"))
      + plays_for("ST.ORM", "STORM", :finished("STORM"))
      + plays_for("MO...", "MOON", :dropped("MO"))
      + plays_for("WREN", "WREN", :finished("WREN"))
  )

  expect found.map(attempt => attempt.applause()) == [4, 10, 0, 1]
  expect found.map(attempt => (attempt.first_turn, attempt.last_turn))
    == [(0, 3), (4, 9), (10, 14), (15, 18)]
  expect applause(found) == 15
}

test "if the player hesitates over an empty board, the next hand is the opener" {
  found = attempts(plays_for(".OWL", "OWL", :finished("OWL")))
  expect found.map(attempt => (attempt.opener, attempt.applause())) == [(:ines, 6)]
}

test "the word that was meant is the opener's at its first letter, whatever anyone hoped later" {
  var turns = record_of("WREN", "WREN", :finished("WREN"))
  turns[0].hopes = BySeat<Text?> { you: "WISH", ines: "WREN", otto: "WREN" }
  expect applause(attempts(record.in_public(turns))) == 4 and record.first_meant(turns) == "WISH"
}

test "a dropped word isn't a repeat, and doesn't make one of the word that it was going to be" {
  dropped = plays_for("OW...", "OWL", :dropped("OW"))
  found = attempts(dropped + dropped + plays_for("OWL", "OWL", :finished("OWL")))
  expect found.map(attempt => (attempt.is_repeat, attempt.applause()))
    == [(false, 0), (false, 0), (false, 6)]
}

test "a request earns ten more, which is never doubled" {
  var turns = record_of("MOON", "MOON", :finished("MOON"))
    + record_of("DEW", "DROP", :finished("DEW"))
    + record_of("OWL", "OWL", :finished("OWL"))
    + record_of("RO...", "ROSE", :dropped("RO"))
  for edit turn in turns { turn.standing = Standing(1, :with_requests) }
  expect attempts(record.in_public(turns)).map(attempt => (attempt.request_met, attempt.applause()))
    == [(some(:moon), 18), (some(:rain), 13), (none, 6), (none, 0)]
}

test "a word that's still being spelled isn't counted" {
  expect attempts(plays_for("OWL", "OWL", :finished("OWL"))[..2]).is_empty()
}

expect verdict(:original, 25) == "A polite ripple" and verdict(:original, 37) == "A polite ripple"
expect verdict(:original, 38) == "Warm applause" and verdict(:original, 49) == "Warm applause"

expect verdict(:original, 50) == "A standing ovation"
  and verdict(:original, 61) == "A standing ovation"

expect verdict(:original, 24) == "A tangle of strings"
  and verdict(:original, 62) == "Three hands, one mind"

test verdict {
  :with_requests, 34 => "A tangle of strings"
  :with_requests, 35 => "A polite ripple"
  :with_requests, 49 => "A polite ripple"
  :with_requests, 50 => "Warm applause"
  :with_requests, 64 => "Warm applause"
  :with_requests, 65 => "A standing ovation"
  :with_requests, 79 => "A standing ovation"
  :with_requests, 80 => "Three hands, one mind"
}
