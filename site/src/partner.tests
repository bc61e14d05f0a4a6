import ./board { board_after }

test "a partner hesitates when it has no letter that fits, and still hopes for a word" {
  expect take_turn(Rack("ABDGILN"), board_after("WR")) == Decision { move: :hesitate, hope: "WREN" }
}

test "a partner plays its only letter that fits, however poor the word's chances are" {
  expect take_turn(Rack("BDGLMNR"), board_after("W")) == Decision { move: :add('R'), hope: "WREN" }
}

test "a partner aims for the word whose later letters it holds" {
  expect take_turn(Rack("IOP"), board_after("SH")).hope == "SHIP"
  expect take_turn(Rack("IOWER"), board_after("SH")).hope == "SHOWER"
}

test "a partner who is watching hopes for a word that it could help with" {
  expect hope_while_watching(:otto, Rack("OW"), board_after("G")) is "GLOW" | "GROW"
  expect hope_while_watching(:otto, Rack("LD"), board_after("G")) == "GOLD"
}
