import ./board { board_after }
import ./scene { watch_careless_scene }

test "each letter of a word falls to the next hand round" {
  board = board_after("W.")
  found = needs("WHALE", Rack("A"), board)
  expect found.map(need => (rack.name(need.letter), need.due))
    == [("H", :otto), ("A", :you), ("L", :ines), ("E", :otto)]
  expect found[1].percent == 100 and found[2].percent == board.hunches.ines.percent('L')
  expect needs("WHEEL", Rack("A"), board)[1..3].map(need => need.percent) == [0, 0]
}

test "the first word offered for a letter is the one that the partners then take it to mean" {
  letter = each("B", "G", "P", "S")
  offered = in_guessing_order(board_after("")).first_where(word => word.starts_with(letter))
  hunch = board_after(letter).hunches.you
  expect offered == words.within_reach(letter).max_by(word => hunch.chance_meant(word))
}

// The chance that the partners give each word of a row, once its letter has been played.
fn guesses_at_row(letter: Letter, board: Board) -> List<F64> {
  hunch = board.after(:add(letter)).hunches.you
  in_guessing_order(board)
    .filter(word => words.next_letter(word, board.spelled) == letter)
    .map(word => hunch.chance_meant(word))
}

fn starts_with_likeliest(guesses: [F64]) -> Bool {
  guesses[0] > 0.0 and guesses.all(chance => chance <= guesses[0])
}

test "a letter that no partner would have opened with is still taken to mean its first word" {
  expect starts_with_likeliest(guesses_at_row('I', board_after("")))
}

test "a row's first word isn't one that only a hand without the letter would hope for" {
  (moves, letter) = each(("BA..L.", u8('L')), (".SL.E.", u8('E')))
  expect starts_with_likeliest(guesses_at_row(letter, board_after(moves)))
}

// Each row is ranked by the very odds that the partners give its words once its letter is played.
fn expect_rows_agree(own: Rack, board: Board) {
  readings = board.hunches.you.readings(prospect.all_for(:you, board))
  for letter in own.letters() {
    row = words.continued_by(board.spelled, letter)

    // With one word there's nothing to rank, and finishing it would clear the meanings.
    if row.size < 2 or board.hunches.you.rules_out(letter) { continue }
    expect starts_with_likeliest(guesses_at_row(letter, board))
    total = row.sum(word => readings.get(word) else 0.0)
    hunch = board.after(:add(letter)).hunches.you
    for word in row {
      expect ((readings.get(word) else 0.0) / total - hunch.chance_meant(word)).abs() < 0.000001
    }
  }
}

test "the rows agree with the partners at each of the player's turns in a scene" {
  set_time_limit(120s)
  watch_careless_scene(each(1..=4), scene => {
    if scene.is_your_turn() { expect_rows_agree(scene.your_rack(), scene.board) }
  })
}

// A scene seldom gives the player a choice of words for a later letter.
test "the rows agree with the partners after any first letter" {
  set_time_limit(120s)
  expect_rows_agree(rack.every_letter, board_after("{Char(rack.alphabet[each(0..16)])}.."))
}

test "a row keeps its first word, and the order within its marked words and within the rest" {
  row: List<Text> = ["PAIR", "PORT", "POLLEN", "PIER", "PATTER", "PETAL"]
  standing = Standing(1, :with_requests)
  expect with_requests_next(row, standing) == ["PAIR", "POLLEN", "PATTER", "PETAL", "PORT", "PIER"]
  expect with_requests_next(row, Standing(1, :original)) == row
  expect with_requests_next([], standing).is_empty()
}
