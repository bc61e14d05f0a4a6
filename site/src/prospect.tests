import ./board { board_after }
import ./scene { watch_careless_scene }

fn prospect_of(word: Str, seat: Seat, board: Board) -> Prospect {
  all_for(seat, board).first_where(prospect => prospect.word == word)
    else panic("the word is within reach")
}

// The chance that a letter gets played each time that the word needs it.
fn chance_of_each(letter: Letter, prospect: Prospect, own: Rack) -> F64 {
  chances = prospect.chances.filter(chance => chance.letter == letter)
  Prospect { ..prospect, worth: 1.0, chances }.value_to(own)
}

fn is_near(one: F64, other: F64) -> Bool { (one - other).abs() < 0.000001 }

test "a partner who opens EASE needs another hand for its last E" {
  board = board_after(".")
  lacks_e = 1.0 - board.hunches.otto.chance_of('E')
  both_lack_e = lacks_e * (1.0 - board.hunches.you.chance_of('E'))
  ease = prospect_of("EASE", :ines, board)
  expect is_near(chance_of_each('E', ease, Rack("E")), 1.0 - both_lack_e)
}

test "a word is worth nothing if one hand would have to supply both of its Es" {
  // Ines has shown that she has no E.
  wheel = prospect_of("WHEEL", :otto, board_after("W."))
  expect wheel.value_to(Rack("EHL")) > 0.0
  expect wheel.value_to(Rack("HL")) == 0.0
}

test "the hand that plays the A of BALLET can't turn it into BALLAD with the same tile" {
  board = board_after("B")
  (otto, you) = (board.hunches.otto, board.hunches.you)
  otto_hesitates = (1.0 - otto.chance_of('E')) * (1.0 - otto.chance_of('A'))
  ballet = prospect_of("BALLET", :ines, board)
  expect is_near(
    chance_of_each('E', ballet, Rack("A")),
    otto.chance_of('E') + otto_hesitates * you.chance_of('E'),
  )
}

// The chance that the three racks have `wanted` tiles of a letter between them, as `seat` sees it.
fn chance_of_enough(letter: Letter, wanted: Size, seat: Seat, own: Rack, board: Board) -> F64 {
  one = board.hunches.of(seat.next()).chance_of(letter)
  other = board.hunches.of(seat.next().next()).chance_of(letter)
  match if own.has(letter) { wanted - 1 } else { wanted } {
    0 => 1.0
    1 => one + other - one * other
    2 => one * other
    else => 0.0
  }
}

test "no letter is likelier to be played than that there's a tile for each place that needs it" {
  set_time_limit(120s)
  watch_careless_scene(each(0..12), scene => {
    for seat in Seat.all {
      prospects = all_for(seat, scene.board)
      for prospect in prospects {
        rest = prospect.word.bytes[scene.board.spelled.size..]
        for letter in rest {
          wanted = rest.count(other => other == letter)
          for own in [Rack(), rack.every_letter] {
            chance = chance_of_each(letter, prospect, own)
            enough = chance_of_enough(letter, wanted, seat, own, scene.board)

            // Once there's no other word to turn into, having the tiles is all that it takes.
            expect is_near(chance, enough) or (prospects.size > 1 and chance < enough)
          }
        }
      }
    }
  })
}
