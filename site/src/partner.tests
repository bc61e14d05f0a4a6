import ./board { board_after }

test "a partner hesitates when it has no letter that fits, and still hopes for a word" {
  expect take_turn(Rack("ABDGILN"), board_after("WR")) == Decision { move: :hesitate, hope: "WREN" }
}

test "a partner plays its only letter that fits, however poor the word's chances are" {
  expect take_turn(Rack("BDGLMNR"), board_after("W")) == Decision { move: :add('R'), hope: "WREN" }
}

test "a partner may aim for a word that needs a second tile of its letter" {
  expect take_turn(Rack("E"), board_after("SW")) == Decision { move: :add('E'), hope: "SWEET" }
}

test "a word is worth more to a partner who holds the letter for its own next turn" {
  petal = prospect.all_for(:ines, board_after("WREN"))
      .first_where(prospect => prospect.word == "PETAL")
    else panic("PETAL is listed")
  expect petal.value_to(Rack("PA")) > petal.value_to(Rack("PB"))
}

test "a partner follows the word that the player most likely meant" {
  board = board_after("G")
  likeliest = words.within_reach("G").max_by(word => board.hunches.you.chance_meant(word))
  expect take_turn(rack.every_letter, board).hope == likeliest
}

test "a partner who is watching hopes for a word that it could help with" {
  own = Rack(each("ABDEGHIL", "MNOPRSTW"))
  hope = hope_while_watching(:otto, own, board_after("")) else panic("every word is within reach")
  expect own.has(hope[2])
}
