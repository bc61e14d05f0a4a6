import ./rack { Rack }
import ./record { Turn }
import ./seat { BySeat }

// The record of `moves`, in which a dot is a hesitation. Whoever moves hopes for `meant`.
fn turns_for(moves: Str, meant: Str, ending: Ending) -> List<Play> {
  turns = List.filled_by(moves.size, at => {
    mover = Seat.all[at % 3]
    var hopes = BySeat<Text?> { you: none, ines: none, otto: none }
    hopes.of(mover) = meant
    Turn {
      mover,
      spelled: moves[..at].replace(".", ""),
      move: if moves[at] == '.' { :hesitate } else { :add(moves[at]) },
      hopes,
      racks: BySeat { you: Rack(), ines: Rack(), otto: Rack() },
      ending: if at == moves.size - 1 { some(ending) } else { none },
    }
  })

  record.in_public(turns)
}

test "a word earns one for each letter, doubled if its opener meant it, and only one if it's a repeat" {
  found = attempts(
    turns_for("WREN", "WISH", :finished("WREN"))
      + turns_for("ST.ORM", "STORM", :finished("STORM"))
      + turns_for("MO...", "MOON", :dropped("MO"))
      + turns_for("WREN", "WREN", :finished("WREN"))
  )

  expect found.map(attempt => attempt.applause()) == [4, 10, 0, 1]
  expect found.map(attempt => (attempt.first_turn, attempt.last_turn))
    == [(0, 3), (4, 9), (10, 14), (15, 18)]
  expect applause(found) == 15
}

test "if the player hesitates over an empty board, the next hand is the opener" {
  found = attempts(turns_for(".OWL", "OWL", :finished("OWL")))
  expect found.map(attempt => (attempt.opener, attempt.applause())) == [(:ines, 6)]
}

test "a word that's still being spelled isn't counted" {
  expect attempts(turns_for("OWL", "OWL", :finished("OWL"))[..2]).is_empty()
}

expect verdict(24) == "A tangle of strings" and verdict(62) == "Three hands, one mind"
