import ./board { board_after }
import ./review

// A scene that starts with chosen racks.
pub fn scene_with(yours: Str, ines: Str, otto: Str) -> Scene {
  racks = BySeat { you: Rack(yours), ines: Rack(ines), otto: Rack(otto) }
  expect Seat.all.all(seat => racks.of(seat).size() == 8)
  Scene { board: Board(), standing: Standing(1, :with_requests), racks, bag: random.new(1) }
}

pub fn dealt_letters(deal: Int, seat: Seat) -> List<Letter> { Scene(deal).racks.of(seat).letters() }

// After a W, these can play only the R, or only the H. After WR or WH, the third can play only E.
const rack_for_wr = "BDGLMNPR"
const rack_for_wh = "BDGHLMNP"
const rack_for_e = "BDEGLMNP"

// Takes one turn. The player picks a word at random. If they lack its next letter, they play a
// blank if they can, and otherwise hesitate.
fn move_carelessly(edit scene: Scene, edit whim: random.Rng) {
  if scene.let_partner_move() { return }
  if whim.choice(words.within_reach(scene.board.spelled)) is some(word) { scene.hope_for(word) }
  if not scene.play_your_letter() and not scene.play_blank() { _ = scene.hesitate() }
}

fn play_carelessly(deal: Int, take whim: random.Rng, look: fn(Scene)) -> Scene {
  var scene = Scene(deal)
  look(scene)
  while not scene.is_over() {
    move_carelessly(edit scene, edit whim)
    look(scene)
  }

  scene
}

fn careless_scene(deal: Int) -> Scene {
  play_carelessly(deal, random.stream(deal, 1), _ => {})
}

// Plays a deal to its end, and shows `look` the scene as it's dealt and after every move.
pub fn watch_careless_scene(deal: Int, look: fn(Scene)) {
  _ = play_carelessly(deal, random.new(deal), look)
}

test "three hands spell a word, and each turn records what all three hoped for" {
  var scene = scene_with("ABDGLNSW", rack_for_wr, rack_for_e)
  scene.hope_for("WREN")
  expect scene.play_your_letter() and scene.let_partner_move() and scene.let_partner_move()
  expect scene.play_your_letter()
  expect scene.board.endings == [:finished("WREN")]
  expect scene.turns.map(turn => turn.spelled) == ["", "W", "WR", "WRE"]
  expect scene.turns[2].hopes == BySeat<Text?> { you: "WREN", ines: "WREN", otto: "WREN" }
  expect scene.turns[3].racks
    == BySeat { you: Rack("ABDGLNS"), ines: Rack("BDGLMNP"), otto: Rack("BDGLMNP") }
  expect scene.your_hope is none
}

test "a hope that came to nothing stays in the record" {
  var scene = scene_with("ABDGLNSW", rack_for_wr, rack_for_e)
  scene.hope_for("WISH")
  expect scene.play_your_letter() and scene.let_partner_move() and scene.let_partner_move()
  expect scene.turns.map(turn => turn.hopes.you) == [some("WISH"), some("WISH"), some("WREN")]
}

test "the player has no hope from when theirs is out of reach until they name another" {
  var scene = scene_with("ABDGLNSW", rack_for_wh, rack_for_e)
  scene.hope_for("WISH")
  expect scene.play_your_letter() and scene.let_partner_move() and scene.let_partner_move()
  expect scene.turns.map(turn => turn.hopes.you) == [some("WISH"), some("WISH"), none]
}

test "the player can't play without a word in mind, without its letter, or out of turn" {
  var scene = scene_with("ABDGLRSW", rack_for_wr, rack_for_e)
  expect not scene.play_your_letter()
  scene.hope_for("WOLF")
  expect scene.your_hope is none
  scene.hope_for("MOON")
  expect not scene.play_your_letter() and not scene.let_partner_move()
  scene.hope_for("WREN")
  expect scene.play_your_letter()
  expect not scene.play_your_letter() and not scene.hesitate()
  scene.hope_for("MOON")
  expect scene.your_hope == "WREN" and scene.turns.size == 1
}

test "a blank is played only on the player's turn, in a word that has begun, as a letter they lack" {
  var scene = scene_with("ABDGLRSW", rack_for_wr, rack_for_e)
  scene.hope_for("MOON")
  expect not scene.play_blank()
  scene.hope_for("WREN")
  expect scene.play_your_letter() and scene.let_partner_move() and not scene.play_blank()
  expect scene.let_partner_move() and not scene.play_your_letter() and scene.standing.blanks == 1
  expect scene.letter_for_blank() == 'N' and scene.play_blank() and scene.standing.blanks == 0
  expect scene.board.endings == [:finished("WREN")] and scene.racks.you.size() == 8

  var holding = scene_with("ABDGLNSW", rack_for_wr, rack_for_e)
  holding.hope_for("WREN")
  expect holding.play_your_letter() and holding.let_partner_move() and holding.let_partner_move()
  expect not holding.play_blank()
}

// With these racks, a W that the player opens with becomes WREN.
fn opened_for(word: Str) -> Scene {
  var scene = scene_with("ABDGLNSW", rack_for_wr, rack_for_e)
  scene.hope_for(word)
  expect scene.play_your_letter() and scene.correctable_opening() == word
  scene
}

fn applause_for_wren(edit scene: Scene) -> Int {
  while scene.let_partner_move() {}
  expect scene.play_your_letter() and scene.board.endings == [:finished("WREN")]
  review.applause(review.attempts(scene.plays()))
}

test "the last correction earns the double, and the opening's own turn isn't revised" {
  var scene = opened_for("WISH")
  expect scene.correct_opening("WHALE") and scene.correct_opening("WREN")
  expect scene.correctable_opening() == "WREN"
    and scene.your_hope == "WREN"
    and scene.turns.size == 1
  expect applause_for_wren(edit scene) == 8
  expect scene.turns[0].hopes.you == "WISH" and scene.turns[1].hopes.you == "WREN"
  expect scene.turns.map(turn => turn.correction) == [none, some("WREN"), none, none]
}

test "the word that was corrected loses the double, unless the player goes back to it" {
  var scene = opened_for("WREN")
  expect scene.correct_opening("WISH")
  var restored = copy scene
  expect applause_for_wren(edit scene) == 4
  expect restored.correct_opening("WREN") and applause_for_wren(edit restored) == 8
  expect restored.turns.all(turn => turn.correction is none)
}

test "an opening is corrected only to a listed word with its letter, and only until Ines answers" {
  var scene = opened_for("WISH")
  for word in ["MOON", "WOLF", "W", ""] { expect not scene.correct_opening(word) }
  expect scene.correctable_opening() == "WISH" and scene.let_partner_move()
  expect scene.correctable_opening() is none and not scene.correct_opening("WREN")
  expect applause_for_wren(edit scene) == 4
}

test "there's nothing to correct before a letter, after hesitating, or in a partner's word" {
  var scene = Scene(1)
  scene.hope_for("HERON")
  while scene.board.spelled != "HERO" {
    expect scene.correctable_opening() is none and not scene.correct_opening("HERON")
    expect scene.let_partner_move() or scene.hesitate()
  }
}

test "a scene with every opening corrected has the moves, racks and partners' hopes of one with none" {
  set_time_limit(120s)
  deal = each(1..=4)
  plain = careless_scene(deal).turns
  var scene = Scene(deal), whim = random.new(deal)
  for turn in plain {
    if turn.mover != :you {
      if whim.choice(words.within_reach(turn.spelled)) is some(word) {
        _ = scene.correct_opening(word)
      }

      expect scene.let_partner_move()
    } else if turn.move != :hesitate and turn.hopes.you is some(word) {
      scene.hope_for(word)
      expect scene.play_your_letter() or scene.play_blank()
    } else {
      expect scene.hesitate()
    }
  }

  expect scene.turns.any(turn => turn.correction is not none)
  expect scene.turns.map(turn => (turn.move, turn.racks, turn.hopes.ines, turn.hopes.otto))
    == plain.map(turn => (turn.move, turn.racks, turn.hopes.ines, turn.hopes.otto))
}

test "a referee who keeps count finds each request met once, and no blank that wasn't given" {
  scene = careless_scene(each(1..=8))
  var open = copy scene.standing.asked, in_hand = 1
  for at, turn in scene.turns {
    expect turn.standing.blanks == in_hand
    expect turn.standing.asked.filter(gesture => turn.standing.is_open(gesture)) == open
    if turn.move is :blank(_) { in_hand -= 1 }
    expect in_hand >= 0
    met = open.first_where(gesture => gesture.words().any(word => turn.ending == :finished(word)))
    expect scene.plays()[at].request_met == met
    if met is not none { in_hand += 1 }
    open.retain(gesture => gesture != met)
  }

  expect scene.turns.any(turn => turn.move is :blank(_))
}

test "the record is kept back until the last word has ended" {
  watch_careless_scene(5, scene => {
    expect if scene.is_over() {
      scene.revealed() == scene.turns
    } else {
      scene.revealed().is_empty()
    }

    expect scene.plays().size == scene.turns.size
  })
}

// The board is never read for the requests, so it needn't agree with them here.
fn is_over_after(moves: Str, met: [Str]) -> Bool {
  var scene = Scene(1)
  for word in met {
    scene.standing = scene.standing.after(:add('A'), :finished(word))
  }

  scene.board = board_after(moves)
  scene.is_over()
}

test "a scene is seven words, whether they're finished or dropped, or eight if it has an encore" {
  expect not is_over_after("SEANAPW...OWLBEDDEW", [])
  expect is_over_after("SEANAPW...OWLBEDDEWS...", ["MOON", "DEW"])
  expect not is_over_after("SEANAPW...OWLBEDDEWS...", ["MOON", "ROSE", "DEW"])
  expect is_over_after("SEANAPW...OWLBEDDEWS...SAD", ["MOON", "ROSE", "DEW"])
}

test "nobody moves once the scene is over" {
  var scene = careless_scene(5)
  expect not scene.let_partner_move() and not scene.hesitate() and not scene.play_your_letter()
}

// This goes by the text of the list, and shares no code with the partners.
fn fits(spelled: Str, letter: Letter) -> Bool {
  words.listed.any(word => word.starts_with("{spelled}{Char(letter)}"))
}

test "a referee who sees every rack finds no fault in a scene" {
  turns = careless_scene(each(1..=8)).turns
  for at, turn in turns {
    expect turn.mover == Seat.all[at % 3]
    playable = turn.racks.of(turn.mover).letters().filter(letter => fits(turn.spelled, letter))
    match turn.move {
      :add(letter) => expect playable.has(letter)
      :blank(letter) => {
        expect turn.mover == :you and turn.spelled != "" and fits(turn.spelled, letter)
        expect not playable.has(letter)
      }
      :hesitate => expect turn.mover == :you or playable.is_empty()
    }

    for seat in Seat.all {
      if turn.spelled.is_empty() { expect turn.racks.of(seat).letters().size == 8 }
      hope = turn.hopes.of(seat)
      expect if hope is some(word) { word.starts_with(turn.spelled) } else { seat == :you }
    }
  }
}

test "a rack changes only by the letter that's played, until the word ends" {
  turns = careless_scene(each(1..=4)).turns
  for at in 1..turns.size {
    before = turns[at - 1]
    for seat in Seat.all {
      kept = before.racks.of(seat)
        .letters()
        .filter(letter => seat != before.mover or before.move != :add(letter))
      now = turns[at].racks.of(seat)
      expect if before.ending is none {
        now.letters() == kept
      } else {
        kept.all(letter => now.has(letter))
      }
    }
  }
}

test "no bar counts on a tile that has gone into the word, or that will have by then" {
  set_time_limit(120s)
  watch_careless_scene(each(1..=4), scene => {
    placed = review.latest_letters(scene.plays())[..scene.board.spelled.size]
    for word in words.within_reach(scene.board.spelled) {
      var used = placed.map(tile => (tile.seat, tile.letter))
      for need in hints.needs(word, scene.your_rack(), scene.board) {
        if used.has((need.due, need.letter)) { expect need.percent == 0 }
        used.push((need.due, need.letter))
      }
    }
  })
}

test "a partner's move and hope don't depend on what the others hold, or on the player's hope" {
  var one = scene_with("ABDEGHIS", "AEHLNPRT", "ABDEGHIL")
  var other = scene_with("MNOPRSTW", "AEHLNPRT", "MNOPRSTW")
  one.hope_for("SHIP")
  other.hope_for("STORM")
  expect one.play_your_letter() and one.let_partner_move()
  expect other.play_your_letter() and other.let_partner_move()
  expect one.turns[1].move == other.turns[1].move
  expect one.turns.map(turn => turn.hopes.ines) == other.turns.map(turn => turn.hopes.ines)
}

test "someone who saw only the moves and one partner's rack could have told all that it did" {
  set_time_limit(120s)
  var seen = Board()
  watch_careless_scene(each(1..=8), scene => {
    turn = scene.turns.last() else return
    for seat in [Seat.ines, Seat.otto] {
      own = turn.racks.of(seat)
      if seat == turn.mover {
        expect partner.take_turn(own, seen)
          == partner.Decision { move: turn.move, hope: turn.hopes.of(seat) }
      } else {
        expect partner.hope_while_watching(seat, own, seen) == turn.hopes.of(seat)
      }
    }

    seen = seen.after(turn.move)
    expect scene.board == seen
  })
}

test "the odds in a hunch match how often a partner really holds a letter" {
  set_time_limit(120s)

  // These count the letters that were given odds of under a third, up to two thirds, and over that.
  var expected = [0.0; 3], held = [0.0; 3], seen = [0.0; 3]
  for deal in 0..10 {
    watch_careless_scene(deal, scene => {
      if scene.turns.is_empty() { return }
      for letter in rack.alphabet {
        chance = scene.board.hunches.ines.chance_of(letter)
        band = (chance * 3.0).floor().to_int_clamped(0, 2)
        seen[band] += 1.0
        expected[band] += chance
        if scene.racks.ines.has(letter) { held[band] += 1.0 }
      }
    })
  }

  for band in 0..3 {
    expect (held[band] - expected[band]).abs() / seen[band] < 0.08
  }
}
