import test_tabs { BrowserTab, css, wait }
import ./helpers {
  advice, headline, open_deal, open_first_deal, open_for, open_kept, play_to_the_end, play_until,
  scores, spelled, take_first_offer, wait_for_move, wait_for_panel, wait_for_partners,
  wait_for_partners_after_opening, your_hope, your_rack,
}
import ./kept_scenes

with test_tabs

fn expect_opened_for(tab: BrowserTab, word: Str) {
  expect advice(tab) == "You've opened for {word}. You can correct it."
  expect tab.texts(css(".others h3")) == ["Not {word}? Pick another word to correct it"]
}

fn offers_correction(tab: BrowserTab) -> Bool { tab.screen().contains("correct it") }

fn meanings(tab: BrowserTab) -> List<Text> { tab.texts(css(".story small")) }

// The partners then finish BLOOM.
fn hesitate_at_blo(tab: BrowserTab) {
  play_until(tab, () => spelled(tab) == "BLO")
  tab.click("Hesitate")
  wait_for_partners()
}

test "Ines takes three seconds over an opening letter whatever is picked, and other thinking 1.4" {
  tab = open_first_deal()
  tab.click("BEAM")
  wait(2s)
  tab.click("BLOOM")
  wait(0.95s)
  expect headline(tab) == "You played B. Ines is thinking…"
  wait(0.1s)
  expect headline(tab) == "Ines played L. Otto is thinking…"
  wait(1.3s)
  expect headline(tab) == "Ines played L. Otto is thinking…"
  wait(0.1s)
  expect headline(tab) == "Otto played O. Your turn."

  tab.press("?")
  wait(1.35s)
  expect headline(tab) == "You played a blank as O. Ines is thinking…"
  wait(0.1s)
  expect headline(tab) == "BLOOM! The puppet stoops to smell a rose."
}

test "the word that an opening is corrected to earns the double" {
  set_time_limit(120s)
  tab = open_first_deal()
  tab.click("BEAM")
  expect_opened_for(tab, "BEAM")
  wait(2s)
  tab.click("BLOOM")
  expect_opened_for(tab, "BLOOM")
  expect spelled(tab) == "B" and your_rack(tab) == "AGILNPR" and offers_correction(tab)
  expect your_hope(tab) == "You hope for BLOOM"
  wait(1.05s)
  expect spelled(tab) == "BL" and not offers_correction(tab)
  hesitate_at_blo(tab)
  expect advice(tab) == "That's just what you meant, so it counts double: 10 applause."
  expect scores(tab) == ["BLOOM +20"]
  play_to_the_end(tab)
  expect advice(tab) == "70 applause. You finished 6 of 7 words, 4 of them as first meant."
  expect meanings(tab)[0] == "Just as you meant."

  // The opening's own turn stays as it was recorded.
  tab.click("Watch the replay")
  expect headline(tab) == "You played B, hoping for BEAM." and tab.count(css(".corrected")) == 0
  tab.click("Next turn")
  expect tab.texts(css(".corrected")) == ["You had corrected your opening to BLOOM."]
  expect tab.texts(css(".thought.you")) == ["BLOOM"]
}

test "the word that was corrected no longer earns it" {
  set_time_limit(120s)
  tab = open_first_deal()
  tab.click("BLOOM")
  wait_for_panel()
  tab.click("BEAM")
  hesitate_at_blo(tab)
  expect scores(tab) == ["BLOOM +15"]
  play_to_the_end(tab)
  expect advice(tab) == "65 applause. You finished 6 of 7 words, 3 of them as first meant."
  expect meanings(tab)[0] == "You meant BEAM."
}

test "a correction survives a reload, and another can be made if Ines hasn't moved" {
  tab = open_first_deal()
  tab.click("BEAM")
  wait_for_panel()
  tab.click("BIRD")
  wait(2s)
  tab.reload()
  wait(2.9s)
  expect_opened_for(tab, "BIRD")
  tab.click("BLOOM")
  wait(1.6s)
  tab.reload()
  expect spelled(tab) == "BLO" and not offers_correction(tab)
  hesitate_at_blo(tab)
  expect scores(tab) == ["BLOOM +20"]
}

test "once Ines has played, a pick changes only the hope, even after a reload" {
  tab = open_first_deal()
  tab.click("BEAM")
  wait_for_move(tab)
  if each(false, true) { tab.reload() }
  tab.click("BLOOM")
  expect spelled(tab) == "BL" and not offers_correction(tab)
  hesitate_at_blo(tab)
  expect scores(tab) == ["BLOOM +15"]
}

test "a hesitation by Ines ends the time to correct too" {
  is_in_time = each(false, true)
  tab = open_deal(5)
  open_for(tab, "EAGLE")
  wait_for_panel()
  if is_in_time { tab.click("EASE") }
  wait_for_move(tab)
  expect headline(tab) == "Ines hesitated. Otto is thinking…" and not offers_correction(tab)
  if not is_in_time { tab.click("EASE") }
  wait_for_move(tab)
  tab.click("Tile S")
  wait_for_move(tab)
  if is_in_time {
    expect advice(tab) == "That's just what you meant, so it counts double: 8 applause."
  } else {
    expect advice(tab) == "It isn't what you first meant, but it earns 4 applause."
  }
}

test "a word that a partner opened can't be corrected" {
  tab = open_first_deal()
  tab.click("Hesitate")
  expect not offers_correction(tab)
  wait_for_move(tab)
  expect headline(tab) == "Ines played H. Otto is thinking…" and not offers_correction(tab)
  tab.click("HERON")
  wait_for_move(tab)
  expect spelled(tab) == "HE"
  tab.click("Hesitate")
  wait_for_partners()
  expect spelled(tab) == "HERO"
  tab.click("Tile N")
  expect advice(tab) == "It isn't what Ines first meant, but it earns 5 applause."
  expect scores(tab) == ["HERON +5"]
}

test "a later word can be corrected, and every other goes as it would have" {
  set_time_limit(5m)
  tab = open_deal(78)
  play_until(tab, () => scores(tab).size == 4 and headline(tab) == "Your turn.")
  take_first_offer(tab)
  expect_opened_for(tab, "ASTER")
  wait_for_panel()
  tab.click("AGILE")
  play_to_the_end(tab)
  expect scores(tab) == [
    "ASTRAL +12", "BLOOM +20", "DEAR +18", "BRIDE +5", "AGILE +10", "THORN +5", "DAWN +18",
    "OBOE +4",
  ]
  expect advice(tab) == "92 applause. You finished 8 of 8 words, 5 of them as first meant."
}

test "the encore can be corrected" {
  set_time_limit(5m)
  tab = open_deal(3)
  play_until(tab, () => scores(tab).size == 7 and headline(tab) == "Your turn.")
  take_first_offer(tab)
  expect_opened_for(tab, "EASE")
  wait_for_panel()
  tab.click("EGRET")
  wait_for_partners_after_opening()
  tab.click("Play a blank as R")
  wait_for_partners()
  tab.click("Play a blank as T")
  expect scores(tab)[7..] == ["EGRET +10"]
}

test "on a phone, the offer is in sight from the last row, and a correction moves no word" {
  set_time_limit(120s)
  tab = open_first_deal()
  tab.resize(each(360, 390), 700)
  tab.click("REEL")
  (stage, offer) = (tab.bounding_box(css(".stage")), tab.bounding_box(css(".others h3")))
  expect stage.y + stage.height <= offer.y and offer.y + offer.height <= 700.0
  height = tab.bounding_box(css(".panel")).height
  wait_for_panel()
  for word in ["ROW", "RIBBON"] {
    tab.click(word)
    expect_opened_for(tab, word)
    expect tab.bounding_box(css(".panel")).height == height
  }
}

test "a pick that the page kept before there were corrections doesn't become one" {
  tab = open_kept(kept_scenes.repicked_and_finished)
  expect scores(tab) == ["BLOOM +15"]
}

test "an opening that the page kept before there were corrections can still be corrected" {
  (kept, score) = each(
    (kept_scenes.repicked_opening, "BLOOM +20"),
    (kept_scenes.repicked_opening_without_requests, "BLOOM +10"),
  )
  tab = open_kept(kept)
  expect_opened_for(tab, "BEAM")
  tab.click("BLOOM")
  expect_opened_for(tab, "BLOOM")
  hesitate_at_blo(tab)
  expect scores(tab) == [score]
}
