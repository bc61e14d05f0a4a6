import ./board { board_after }

test "each letter of a word falls to the next hand round" {
  board = board_after("W.")
  found = needs("WHALE", Rack("A"), board)
  expect found.map(need => (rack.name(need.letter), need.due))
    == [("H", :otto), ("A", :you), ("L", :ines), ("E", :otto)]
  expect found[1].percent == 100 and found[2].percent == board.hunches.ines.percent('L')
  expect needs("WHEEL", Rack("A"), board)[1..3].map(need => need.percent) == [0, 0]
}

test "the first word offered for a letter is the one that the partners then take it to mean" {
  letter = each("B", "G", "P", "S")
  offered = in_guessing_order(board_after("")).first_where(word => word.starts_with(letter))
  hunch = board_after(letter).hunches.you
  expect offered == words.within_reach(letter).max_by(word => hunch.chance_meant(word))
}
