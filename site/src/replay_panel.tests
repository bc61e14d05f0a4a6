import random
import test_tabs { BrowserTab, becomes_true, css }
import ./helpers {
  advice, blanks, headline, open_deal, requests, spelled, wait_for_move, wait_for_panel,
}
import ./rack
import ./scene { Scene }
import ./seat { BySeat }
import ./words { Gesture }

with test_tabs

// Plays one scene on the page and off it, and returns the record of the one that's off it. The
// player picks words at random, plays some blanks, hesitates for no reason, and changes their mind
// out of turn.
fn play_alongside(tab: BrowserTab, deal: Int) -> List<Turn> {
  var scene = Scene(deal), whim = random.new(deal)
  while not scene.is_over() {
    is_opening = scene.board.spelled.is_empty()
    is_yours = scene.is_your_turn()
    offered = words.within_reach(scene.board.spelled)
      .filter(word => not is_opening or (is_yours and scene.your_rack().has(word[0])))
    var has_played = false
    if whim.chance(if is_yours { 0.8 } else { 0.3 }) and whim.choice(offered) is some(word) {
      if is_opening { tab.click("Tile {rack.name(word[0])}") }
      tab.click(css(".word[aria-label={word}]"))
      if not scene.correct_opening(word) { scene.hope_for(word) }
      has_played = scene.play_your_letter()
      if is_opening { wait_for_panel() }
    }

    if not is_yours {
      wait_for_move(tab)
      expect scene.let_partner_move()
    } else if not has_played and scene.letter_for_blank() is not none and whim.chance(0.7) {
      tab.click(css(".play-blank"))
      expect scene.play_blank()
    } else if not has_played {
      tab.click("Hesitate")
      expect scene.hesitate()
    }

    if scene.plays().last()?.ending is not none {
      tab.click("Go on")
      wait_for_panel()
    }
  }

  scene.revealed()
}

// What follows works out what to expect from the record alone, and shares no wording with the page.
fn letter_of(turn: Turn) -> Text {
  if turn.move is :add(letter) | :blank(letter) { rack.name(letter) } else { "" }
}

fn deed_of(turn: Turn) -> Text {
  played = if turn.move is :blank(_) { "played a blank as" } else { "played" }
  "{turn.mover.title} {if turn.move == :hesitate { "hesitated" } else { "{played} {letter_of(turn)}" }}"
}

fn company_of(turn: Turn) -> Text {
  BySeat { you, ines, otto } = turn.hopes
  if you is not none and you == ines and ines == otto { return "All three were of one mind." }
  var sentences = List<Text>()
  for seat in Seat.all {
    if seat == turn.mover { continue }
    too = if turn.hopes.of(seat) == turn.hopes.of(turn.mover) { " too" } else { "" }
    sentences.push(match turn.hopes.of(seat) {
      some(word) => "{seat.title} hoped for {word}{too}."
      none => "{seat.title} had no word in mind."
    })
  }

  sentences.join(" ")
}

fn expect_turn(tab: BrowserTab, turns: [Turn], at: Int) {
  turn = turns[at]
  expect tab.texts(css(".count")) == ["Turn {at + 1} of {turns.size}"]
  hoping = if turn.hopes.of(turn.mover) is some(word) { ", hoping for {word}" } else { "" }
  expect headline(tab) == "{deed_of(turn)}{hoping}." and advice(tab) == company_of(turn)
  expect spelled(tab) == turn.spelled + letter_of(turn)
  expect tab.texts(css(".corrected")).first()
    == turn.correction.map(word => "You had corrected your opening to {word}.")
  for seat in Seat.all {
    expect tab.texts(css(".thought.{seat.name}")) == [turn.hopes.of(seat) else "?"]
    held = turn.racks.of(seat).letters().map(rack.name)
    fitting =
      held.filter(letter => words.listed.any(word => word.starts_with(turn.spelled + letter)))
    expect tab.texts(css(".partner.{seat.name} li")) == held
    expect tab.texts(css(".partner.{seat.name} .fits")) == fitting
  }

  mover = turn.mover.name
  expect tab.count(css(".thought.acted")) == 1 and tab.count(css(".thought.acted.{mover}")) == 1
  tile = if turn.move is :blank(_) { "" } else { letter_of(turn) }
  expect tab.texts(css(".played")).join("") == tile
  expect tab.texts(css(".partner.{mover} .played")).join("") == tile
  expect_tally(tab, turn.standing.asked, turns[..at])
  expect_table(tab, turns, at)
}

fn expect_tally(tab: BrowserTab, asked: [Gesture], earlier: [Turn]) {
  met = asked.filter(gesture => {
    earlier.any(turn => turn.ending is some(:finished(word)) and gesture.words().has(word))
  })

  expect requests(tab)
    == asked.map(gesture => "{gesture.title} {if met.has(gesture) { "met" } else { "open" }}")
  expect blanks(tab)
    .starts_with("{1 + met.size - earlier.count(turn => turn.move is :blank(_))} blank")
}

// The table has a row for each turn of the word, and marks the one that's showing.
fn expect_table(tab: BrowserTab, turns: [Turn], at: Int) {
  number_of = List.filled_by(turns.size, end => turns[..end].count(turn => turn.ending is not none))
  var rows = List<Turn>()
  for other, turn in turns {
    if number_of[other] == number_of[at] { rows.push(turn) }
  }

  expect tab.texts(css(".hopes .row-link")) == rows.map(deed_of)
  expect tab.texts(css(".hopes .hope"))
    == rows.flat_map(turn => Seat.all.map(seat => Text(turn.hopes.of(seat) else "—")))
  expect tab.name_of(css(".hopes [aria-current=true]")) == "Turn {at + 1}, {deed_of(turns[at])}"
  expect tab.count(css(".program li:nth-child({number_of[at] + 1}).replayed")) == 1
}

// Between them, these scenes have dropped words, a repeat, hesitations over an empty board, turns
// at which the player has no hope, a word with more turns than the table can show at once, blanks,
// and an encore.
test "the replay agrees with the record at every turn, however that turn is reached" {
  set_time_limit(5m)
  deal = each(2, 3, 4, 202)
  tab = open_deal(deal)
  turns = play_alongside(tab, deal)

  // The replay runs through by itself.
  tab.click("Watch the replay")
  for at in 0..turns.size {
    expect becomes_true(6s, () => tab.value("Turn") == "{at + 1}")
    expect_turn(tab, turns, at)
  }

  // Having seen how each word came out changes nothing.
  for at in reverse 0..turns.size - 1 {
    tab.click("Previous turn")
    expect_turn(tab, turns, at)
  }

  var whim = random.new(deal)
  for _ in 0..8 {
    at = whim.below(turns.size)
    tab.type("Turn", "{at + 1}")
    expect_turn(tab, turns, at)
  }
}
