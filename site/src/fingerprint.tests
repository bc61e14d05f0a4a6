import ./requests { Standing }

const dealt = BySeat { you: Rack("ABGILNPR"), ines: Rack("HLMORSTW"), otto: Rack("ADEIMOPR") }

const answer = Turn {
  mover: :ines,
  spelled: "B",
  move: :add('L'),
  hopes: BySeat<Text?> { you: "BIRD", ines: "BLOOM", otto: "BRIDE" },
  racks: dealt,
  standing: Standing(1, :original),
  ending: none,
}

// A later version of the page could differ from this one in any one of these.
test "another move, ending, hope, correction, rack or request gives another fingerprint" {
  var turns: List<Turn> = [
    answer,
    Turn { ..answer, mover: :otto },
    Turn { ..answer, spelled: "A" },
    Turn { ..answer, move: :add('R') },
    Turn { ..answer, move: :blank('L') },
    Turn { ..answer, move: :hesitate },
    Turn { ..answer, ending: :finished("BL") },
    Turn { ..answer, ending: :dropped("BL") },
    Turn { ..answer, correction: "BIRD" },
    Turn { ..answer, correction: "BELL" },
  ]
  var found: List<Text> = [
    of([], dealt, none, []),
    of([answer], dealt, "BLOOM", []),
    of([answer], dealt, "BLOOM", [], correction: "BLOOM"),
    of([answer], dealt, none, [:moon, :rose, :rain]),
    of([answer], dealt, none, [:moon, :rose, :bird]),
  ]
  for seat in Seat.all {
    var racks = dealt, hopes = answer.hopes
    racks.of(seat) = Rack("ABDEGHIL")
    hopes.of(seat) = "BELL"
    turns.extend([Turn { ..answer, racks }, Turn { ..answer, hopes }])
    found.push(of([answer], racks, none, []))
  }

  found.extend(turns.map(turn => of([turn], dealt, none, [])))
  expect Set.of(found).size == 24
}
