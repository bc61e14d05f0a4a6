import ./board { board_after }

test "each letter of a word falls to the next hand round" {
  board = board_after("W.")
  found = needs("WHALE", Rack("A"), board)
  expect found.map(need => (rack.name(need.letter), need.due))
    == [("H", :otto), ("A", :you), ("L", :ines), ("E", :otto)]
  expect found[1].percent == 100 and found[2].percent == board.hunches.ines.percent('L')
  expect needs("WHEEL", Rack("A"), board)[1..3].map(need => need.percent) == [0, 0]
}

test "the first word offered for a letter is the one that the partners then take it to mean" {
  letter = each("B", "G", "P", "S")
  offered = in_guessing_order(board_after("")).first_where(word => word.starts_with(letter))
  hunch = board_after(letter).hunches.you
  expect offered == words.within_reach(letter).max_by(word => hunch.chance_meant(word))
}

// The chance that the partners give each word of a row, once its letter has been played.
fn guesses_at_row(letter: Letter, board: Board) -> List<F64> {
  hunch = board.after(:add(letter)).hunches.you
  in_guessing_order(board)
    .filter(word => words.next_letter(word, board.spelled) == letter)
    .map(word => hunch.chance_meant(word))
}

fn starts_with_likeliest(guesses: [F64]) -> Bool {
  guesses[0] > 0.0 and guesses.all(chance => chance <= guesses[0])
}

test "a letter that no partner would have opened with is still taken to mean its first word" {
  expect starts_with_likeliest(guesses_at_row('I', board_after("")))
}

test "a row's first word isn't one that only a hand without the letter would hope for" {
  (moves, letter) = each(("BA..L.", u8('L')), (".SL.E.", u8('E')))
  expect starts_with_likeliest(guesses_at_row(letter, board_after(moves)))
}
