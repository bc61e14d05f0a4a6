import ./requests { Standing }

const dealt = BySeat { you: Rack("ABGILNPR"), ines: Rack("HLMORSTW"), otto: Rack("ADEIMOPR") }

const opening = Turn {
  mover: :ines,
  spelled: "B",
  move: :add('L'),
  hopes: BySeat<Text?> { you: "BIRD", ines: "BLOOM", otto: "BRIDE" },
  racks: dealt,
  standing: Standing(1, :original),
  ending: none,
}

// A later version of the page could differ from this one in any one of these.
test "another move, ending, hope, correction, rack or request gives another fingerprint" {
  var turns: List<Turn> = [
    opening,
    Turn { ..opening, mover: :otto },
    Turn { ..opening, spelled: "A" },
    Turn { ..opening, move: :add('R') },
    Turn { ..opening, move: :blank('L') },
    Turn { ..opening, move: :hesitate },
    Turn { ..opening, ending: :finished("BL") },
    Turn { ..opening, ending: :dropped("BL") },
    Turn { ..opening, correction: "BIRD" },
    Turn { ..opening, correction: "BELL" },
  ]
  var found: List<Text> = [
    of([], dealt, none, []),
    of([opening], dealt, "BLOOM", []),
    of([opening], dealt, "BLOOM", [], correction: "BLOOM"),
    of([opening], dealt, none, [:moon, :rose, :rain]),
    of([opening], dealt, none, [:moon, :rose, :bird]),
  ]
  for seat in Seat.all {
    var racks = dealt, hopes = opening.hopes
    racks.of(seat) = Rack("ABDEGHIL")
    hopes.of(seat) = "BELL"
    turns.extend([Turn { ..opening, racks }, Turn { ..opening, hopes }])
    found.push(of([opening], racks, none, []))
  }

  found.extend(turns.map(turn => of([turn], dealt, none, [])))
  expect Set.of(found).size == 24
}
