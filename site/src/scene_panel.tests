import test_tabs { BrowserTab, css, wait }
import ./helpers {
  advice, blanks, expect_in_sight, headline, is_paused, open_deal, open_first_deal, open_on_phone,
  play_to_the_end, play_until, requests, scores, spell_blo, spell_pla, spelled, take_first_offer,
  tap_spot, wait_for_move, wait_for_partners, wait_for_partners_after_opening, your_hope, your_rack,
}

with test_tabs

fn expect_no_blank_offered(tab: BrowserTab) {
  before = tab.screen()
  tab.press("?")
  expect tab.screen() == before and tab.count(css(".play-blank")) == 0
}

test "a blank can't open a word, be played out of turn, or stand for a letter on the rack" {
  tab = open_first_deal()
  expect blanks(tab) == "1 blank"
  expect_no_blank_offered(tab)
  spell_pla(tab)
  expect spelled(tab) == "PLA"
  expect_no_blank_offered(tab)
  tab.click("Tile N")
  expect_no_blank_offered(tab)
  expect blanks(tab) == "1 blank"
}

test "a blank is played by its key and not by a word, and comes back after a reload" {
  set_time_limit(120s)
  tab = open_first_deal()
  spell_blo(tab)
  tab.click("BLOOM")
  expect spelled(tab) == "BLO" and blanks(tab) == "1 blank"
  tab.press("?")
  tab.reload()
  expect spelled(tab) == "BLOO" and headline(tab) == "You played a blank as O. Ines is thinking…"
  expect tab.count(css(".placed.blank")) == 1 and tab.count(css(".placed.blank:nth-child(4)")) == 1
  expect your_rack(tab) == "AGILNPR" and blanks(tab) == "0 blanks"
  wait_for_move(tab)
  expect tab.texts(css(".placed.ines")) == ["L", "M"]
    and tab.texts(css(".total")) == ["20 applause"]
  expect requests(tab)[1] == "The rose met" and blanks(tab) == "1 blank"
  tab.click("Go on")
  expect headline(tab) == "Otto is thinking…" and your_rack(tab) == "AGHILNPR"

  play_to_the_end(tab)
  tab.click("Watch the replay")
  tab.type("Turn", "4")
  expect headline(tab) == "You played a blank as O, hoping for BLOOM."
  expect requests(tab)[1] == "The rose open" and blanks(tab) == "1 blank"
  tab.click("Next turn")
  expect requests(tab)[1] == "The rose open" and blanks(tab) == "0 blanks"
  tab.click("Next turn")
  expect requests(tab)[1] == "The rose met" and blanks(tab) == "1 blank"
}

// In deals 34 and 64, both partners then hesitate, and the player lacks the R.
fn spell_aste(tab: BrowserTab) {
  tab.click("ASTRAL")
  wait_for_partners_after_opening()
  tab.click("ASTER")
  wait_for_partners()
  expect spelled(tab) == "ASTE" and tab.is_visible("One more drops the word")
}

test "a blank can finish a word, which gives it back if it meets a request" {
  tab = open_deal(64)
  expect requests(tab) == ["The rose open", "The rain open", "The lantern open"]
  spell_aste(tab)
  expect your_rack(tab) == "GHMNPS"
  tab.click("Play a blank as R")
  expect scores(tab) == ["ASTER +15"] and blanks(tab) == "1 blank"
  expect your_rack(tab) == "EGHMNOPS"
}

test "the player may hesitate instead, and keep the blank" {
  tab = open_deal(64)
  spell_aste(tab)
  tab.click("Hesitate")
  expect scores(tab) == ["ASTE… +0"]
  expect requests(tab)[0] == "The rose open" and blanks(tab) == "1 blank"
}

test "once the blank is spent, none is offered until a request is met, even after a reload" {
  set_time_limit(120s)
  tab = open_deal(34)
  expect requests(tab) == ["The moon open", "The song open", "The pirouette open"]
  spell_aste(tab)
  tab.click("Play a blank as R")
  expect scores(tab) == ["ASTER +5"] and your_rack(tab) == "ILOPRSTW"
  tab.reload()

  // The player goes on hesitating, up to a turn at which they have no choice.
  for _ in 0..60 {
    if advice(tab).ends_with("so you have to hesitate.") { break }
    if headline(tab).ends_with("Your turn.") { tab.click("Hesitate") }
    wait_for_move(tab)
  }

  tab.click(css(".others .word:first-child"))
  expect blanks(tab) == "0 blanks" and tab.texts(css(".hesitation .primary")) == ["Hesitate"]
  expect_no_blank_offered(tab)
}

test "a player with a blank and no hope isn't told to hesitate, and can pick a word for it" {
  set_time_limit(120s)
  tab = open_deal(22)
  play_until(tab, () => spelled(tab) == "MI")
  expect advice(tab)
    == "None of your letters can follow MI. Pick a word to play a blank for, or hesitate."
  expect tab.count(css(".hesitation .primary")) == 0
  expect_no_blank_offered(tab)

  tab.resize(each(360, 1280), 800)
  tab.double_click(css(".others .word:first-child"))
  expect spelled(tab) == "MI" and blanks(tab) == "2 blanks"
  tab.click(css(".play-blank"))
  expect spelled(tab) == "MIN" and blanks(tab) == "1 blank"
}

test "the only word that's left becomes the hope unpicked, and a blank can be played for it" {
  set_time_limit(120s)
  tab = open_deal(9)
  play_until(tab, () => tab.texts(css(".total")) == ["15 applause"] and spelled(tab) == "A")
  tab.click("ASTER")
  wait_for_partners()
  expect spelled(tab) == "ASTR" and your_hope(tab) == "You hope for ASTRAL"
  tab.press("?")
  expect headline(tab) == "You played a blank as A. Ines is thinking…"
  play_until(tab, () => is_paused(tab))
  expect scores(tab) == ["ASTER +15", "ASTRAL +22"]
  expect advice(tab) == "That's just what Otto meant, so it counts double: 12 applause."
  expect tab.texts(css(".total")) == ["37 applause"] and blanks(tab) == "2 blanks"
}

test "on a narrow phone, a tap where Hesitate was while Otto thought keeps the blank" {
  set_time_limit(120s)
  width = each(320, 344, 360)
  tab = open_on_phone(1, width, 700)
  tab.tap("BLOOM")
  wait_for_move(tab)
  spot = tab.bounding_box("Hesitate")
  wait_for_move(tab)
  expect tab.texts(css(".hope, .play-blank")) == ["You hope for BLOOM", "Blank as O"]
  expect_in_sight(tab, [css(".hope"), css(".play-blank"), "Hesitate"], width, 700)
  tap_spot(tab, spot)
  expect headline(tab) == "You hesitated. Ines is thinking…" and blanks(tab) == "1 blank"
  wait_for_partners()
  expect scores(tab) == ["BLOOM +20"] and blanks(tab) == "2 blanks"
}

test "the narrowest phone has room for the hope, the warning and both buttons" {
  set_time_limit(120s)
  tab = open_on_phone(64, 320, 700)
  spell_aste(tab)
  expect tab.texts(css(".hope, .play-blank")) == ["You hope for ASTER", "Blank as R"]
  expect_in_sight(tab, [css(".hope"), css(".warning"), css(".play-blank"), "Hesitate"], 320, 700)
  tab.tap(css(".play-blank"))
  expect scores(tab) == ["ASTER +15"]
}

// Where Hesitate is on the page at each width. The rest of its row has to be clear of it, and
// inside the panel.
fn places_of_hesitate(tab: BrowserTab) -> List<(F64, F64)> {
  [320, 344, 360, 390, 430, 560, 700, 1280].map(width => {
    tab.resize(width, 1200)
    (page, rack) = (tab.bounding_box(css("html")), tab.bounding_box(css(".rack")))
    parts = tab.bounding_boxes(css(".hope, .warning, .hesitation button"))
    for at, part in parts {
      expect part.x >= rack.x and part.x + part.width <= rack.x + rack.width
      expect not parts[..at].any(other => other.overlaps(part))
    }

    expect not tab.overflows_horizontally(css("html, .hope"))
    place = tab.bounding_box("Hesitate")
    (place.x, place.y - page.y)
  })
}

// At each turn the player first hopes for a word that needs a blank, if there is one.
test "at any width, Hesitate stays where it was while Otto thought, whatever is then offered" {
  set_time_limit(5m)
  tab = open_on_phone(each(22, 64), 390, 1200)
  var blanks_offered = 0
  while scores(tab).size < 2 {
    if not headline(tab).ends_with("Otto is thinking…") {
      if headline(tab).ends_with("Your turn.") { take_first_offer(tab) }
      wait(1s)
      continue
    }

    places = places_of_hesitate(tab)
    wait_for_move(tab)
    if not headline(tab).ends_with("Your turn.") { continue }
    expect places_of_hesitate(tab) == places
    if tab.count(css(".others")) == 0 { continue }
    tab.tap(css(".others .word:last-child"))
    expect places_of_hesitate(tab) == places
    blanks_offered += tab.count(css(".play-blank"))
  }

  expect blanks_offered >= 2
}
