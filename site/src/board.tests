// Plays a letter for each character of `moves`, or hesitates for a dot. A small letter is a blank.
pub fn board_after(moves: Str) -> Board {
  var board = Board()
  for letter in moves.bytes {
    _ = board.apply(match letter {
      '.' => :hesitate
      'a'..='z' => :blank(letter - 'a' + 'A')
      else => :add(letter)
    })
  }

  board
}

test "a word is finished by its last letter, and the next hand opens another" {
  expect board_after("WRE").spelled == "WRE"
  board = board_after("WREN")
  expect board.endings == [:finished("WREN")]
  expect board.spelled == "" and board.mover == :ines
  expect board.has_finished("WREN") and not board.has_finished("WISH")
}

test "three hesitations in a row drop the word" {
  expect board_after("WR..").endings.is_empty()
  expect board_after("WR...").endings == [:dropped("WR")]
}

test "a letter between hesitations saves the word" {
  expect board_after("W..R..E..N").endings == [:finished("WREN")]
}

test "a blank counts as its letter, both in saving a word and in finishing it" {
  expect board_after("W..r..E").spelled == "WRE"
  expect board_after("WREn").endings == [:finished("WREN")]
}

test "each hand is seen to draw as many tiles as it played, once the word ends" {
  board = board_after(each("WRE", "WREN", "WR...", "WREn"))
  held = Seat.all.map(seat => rack.alphabet.sum(letter => board.hunches.of(seat).chance_of(letter)))
  expect held.map(tiles => tiles.round()) == [if board.spelled == "WRE" { 7.0 } else { 8.0 }; 3]
}
