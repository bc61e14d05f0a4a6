import test_tabs { BrowserTab, css, open_blank_tab, open_tab, role }
import ./helpers {
  advice, blanks, headline, open_deal, open_first_deal, open_for, open_kept, play_to_the_end,
  requests, spell_blo, spell_bloom, spell_pla, spelled, take_first_offer, wait_for_move,
  wait_for_panel, wait_for_partners_after_opening, your_hope, your_rack,
}
import ./kept_scenes

with test_tabs

test "a reload brings back the letters, the turn, the rack, the hope and the cards" {
  tab = open_first_deal()
  spell_blo(tab)
  (figures, screen) = (tab.texts(css(".figure")), tab.screen())
  tab.reload()
  expect headline(tab) == "Otto played O. Your turn." and spelled(tab) == "BLO"
  expect your_rack(tab) == "AGILNPR" and your_hope(tab) == "You hope for BLOOM"
  expect figures.size == 32 and tab.texts(css(".figure")) == figures
  expect tab.screen() == screen
}

test "the hesitations so far come back" {
  tab = open_first_deal()
  spell_pla(tab)
  tab.click("Hesitate")
  wait_for_move(tab)
  tab.reload()
  expect tab.is_visible("One more drops the word")
  wait_for_move(tab)
  expect headline(tab) == "All three hesitated at PLA, and the strings go slack."
}

test "a word that was picked and never played comes back, and is in the replay" {
  set_time_limit(120s)
  tab = open_first_deal()
  open_for(tab, "BLOOM")
  wait_for_panel()
  tab.click("BIRD")
  tab.reload()
  expect your_hope(tab) == "You hope for BIRD"
    and headline(tab) == "You played B. Ines is thinking…"
  wait_for_move(tab)
  expect headline(tab) == "Ines played L. Otto is thinking…"

  play_to_the_end(tab)
  tab.reload()
  tab.click("Watch the replay")
  expect tab.texts(css(".thought.you")) == ["BLOOM"]
  tab.click("Next turn")
  expect tab.texts(css(".thought")) == ["BIRD", "BLOOM", "BRIDE"]
  tab.click("Next turn")
  expect tab.texts(css(".thought.you")) == ["BLOOM"]
}

test "a word that was being performed comes back ended, and is counted once" {
  tab = open_first_deal()
  spell_bloom(tab)
  expect headline(tab) == "BLOOM! The puppet stoops to smell a rose."
  tab.reload()
  expect tab.texts(css(".program li")) == ["BLOOM +20", "2", "3", "4", "5", "6", "7"]
  expect tab.texts(css(".total")) == ["20 applause"] and tab.count(css(".stage .keepsake")) == 1
  expect spelled(tab) == "" and your_rack(tab) == "AGHILNPR" and headline(tab) == "Your turn."
}

// The table of hopes for each word, and the racks as it began.
fn replayed(tab: BrowserTab) -> List<Text> {
  tab.click("Watch the replay")
  var lines = List<Text>()
  for number in 1..=7 {
    tab.click(css(".program li:nth-child({number}) button"))
    lines.extend(tab.texts(css(".hopes .row-link, .hopes .hope, .partner li")))
  }

  lines
}

const summary = "70 applause. You finished 6 of 7 words, 4 of them as first meant."

// Plays deal 1 to its curtain call, without a reload.
fn play_through(tab: BrowserTab) {
  spell_bloom(tab)
  play_to_the_end(tab)
}

test "a scene that's reloaded after every move ends as one that never is" {
  set_time_limit(20m)
  steady = open_tab("/?deal=1", browser: "steady")
  steady.set_frame_rate(4)
  play_through(steady)

  tab = open_first_deal()
  spell_bloom(tab)
  tab.reload()
  while tab.count(css(".story")) == 0 {
    if headline(tab).ends_with("Your turn.") { take_first_offer(tab) } else { wait_for_move(tab) }
    tab.reload()
  }

  expect advice(tab) == summary and tab.screen() == steady.screen()

  // What's kept has the fingerprint of every rack, hope and move.
  expect tab.stored(:local, "scene") == steady.stored(:local, "scene")
}

test "a reload during the replay gives the curtain call, with the same replay and the same link" {
  set_time_limit(5m)
  tab = open_first_deal()
  play_through(tab)
  before = replayed(tab)
  tab.reload()
  expect advice(tab) == summary and tab.count(css(".thought")) == 0
  expect replayed(tab) == before and before.has("You played B")
  tab.click("Back to the curtain call")
  tab.click("Share this deal")
  expect (tab.copied() else "").ends_with("/?deal=1")

  tab.click("New scene")
  dealt = your_rack(tab)
  tab.reload()
  expect spelled(tab) == "" and tab.texts(css(".total")) == ["0 applause"]
  expect dealt.size == 8 and your_rack(tab) == dealt
}

test "the scene of a first visit is kept as soon as it's dealt" {
  tab = open_tab("/")
  (dealt, kept) = (your_rack(tab), tab.stored(:local, "scene"))
  tab.reload()
  expect your_rack(tab) == dealt and kept is not none and tab.stored(:local, "scene") == kept
}

test "a link starts its deal afresh, and replaces the kept scene only at the first move" {
  tab = open_first_deal()
  spell_blo(tab)
  tab.visit("/?deal=2")
  expect spelled(tab) == "" and your_rack(tab) == "BDEGNOPR"
  tab.click("Tile B")
  expect tab.address() == "/?deal=2"
  tab.visit("/")
  expect spelled(tab) == "BLO"
  tab.visit("/?deal=1")
  expect spelled(tab) == "" and your_rack(tab) == "ABGILNPR"

  tab.click("Hesitate")
  expect tab.address() == "/"
  tab.reload()
  expect headline(tab) == "You hesitated. Ines is thinking…" and spelled(tab) == ""
}

test "two tabs each play their own scene, and the one that changed last is kept whole" {
  (one, other) = (open_first_deal(), open_first_deal())
  spell_blo(one)
  spell_pla(other)
  expect spelled(one) == "BLO" and spelled(other) == "PLA"
  third = open_tab("/")
  expect spelled(third) == "PLA" and your_rack(third) == "ABGILNR"

  one.click("Hesitate")
  third.reload()
  expect spelled(third) == "BLO" and your_rack(third) == "AGILNPR" and spelled(other) == "PLA"
}

test "two tabs whose partners move at the same time leave one whole scene" {
  (one, other) = (open_first_deal(), open_deal(2))
  take_first_offer(one)
  take_first_offer(other)
  wait_for_partners_after_opening()
  expect one.screen() != other.screen()
  expect [one.screen(), other.screen()].has(open_tab("/").screen())
}

const apology = "Your last scene couldn't be brought back, so this is a new one."

test "nonsense in place of the kept scene gives a new one, and the best score and gestures stay" {
  set_time_limit(120s)
  tab = open_first_deal()
  play_through(tab)
  tab.store(:local, "scene", "nonsense")
  tab.reload()
  expect tab.texts(role(:alert)) == [apology] and headline(tab) == "Your turn."
  expect spelled(tab) == "" and tab.texts(css(".total")) == ["0 applause"]
  expect (tab.stored(:local, "career") else "").contains(`"best_applause":70,`)
  tab.click("Word list")
  expect tab.texts(css(".known h3")).has("The rose · performed")
  tab.click("Close")

  // The new scene is kept, so there's nothing to say the next time.
  dealt = your_rack(tab)
  tab.reload()
  expect your_rack(tab) == dealt and not tab.is_visible(apology)
}

test "a scene whose steps now give other hopes is replaced, and that's said until the first move" {
  tab = open_first_deal()
  spell_blo(tab)
  tab.store(:local, "scene", tab.stored(:local, "scene")?.replace("BLOOM", "BELL"))

  // A link doesn't ask for the kept scene.
  tab.visit("/?deal=2")
  expect not tab.is_visible(apology)
  tab.visit("/")
  expect tab.is_visible(apology) and spelled(tab) == ""
  take_first_offer(tab)
  expect not tab.is_visible(apology)
}

test "a browser that has only the best score and gestures from an earlier page has lost nothing" {
  tab = open_blank_tab()
  career = `{"best_applause":70,"repertoire":["moon"]}`
  tab.store(:local, "career", career)
  tab.visit("/")
  expect not tab.is_visible(apology) and tab.stored(:local, "career") == career
  tab.click("Word list")
  expect tab.texts(css(".known h3")) == ["The moon · performed"]
}

test "a scene that was kept before there were requests ends under the rules that it began with" {
  set_time_limit(120s)
  tab = open_kept(kept_scenes.at_blo_before_requests)
  expect spelled(tab) == "BLO" and requests(tab).is_empty() and not tab.is_visible(apology)
  tab.press("?")
  expect blanks(tab) == "" and tab.count(css(".play-blank")) == 0
  expect advice(tab) == "None of your letters can follow BLO, so you have to hesitate."
  tab.click("Hesitate")
  tab.reload()
  play_to_the_end(tab)
  expect headline(tab) == "A standing ovation" and advice(tab).starts_with("50 applause.")
  expect requests(tab).is_empty() and tab.count(css(".reward")) == 0

  tab.click("New scene")
  expect requests(tab).size == 3 and blanks(tab) == "1 blank"
}

test "a scene that was finished before there were requests keeps its applause and its verdict" {
  set_time_limit(120s)
  tab = open_kept(kept_scenes.finished_before_requests)
  expect headline(tab) == "A standing ovation" and requests(tab).is_empty()
  expect advice(tab) == "53 applause. You finished 7 of 7 words, 4 of them as first meant."
}

test "if the browser won't save, play goes on, and a link stays in the address until it will" {
  tab = open_first_deal()
  tab.set_storage_full(true)
  spell_blo(tab)
  expect headline(tab) == "Otto played O. Your turn." and tab.texts(role(:alert)).is_empty()
  expect tab.address() == "/?deal=1" and tab.stored(:local, "scene") is none

  tab.set_storage_full(false)
  tab.click("Hesitate")
  tab.reload()
  expect spelled(tab) == "BLO" and headline(tab) == "You hesitated. Ines is thinking…"
}

test "a first visit can be played in a browser that won't save" {
  tab = open_blank_tab()
  tab.set_storage_full(true)
  tab.visit("/")
  take_first_offer(tab)
  expect spelled(tab).size == 1 and tab.texts(role(:alert)).is_empty()
}

test "a correction and a blank are kept in just this text, which brings the scene back" {
  tab = open_first_deal()
  tab.click("BEAM")
  wait_for_panel()
  tab.click("BLOOM")
  wait_for_partners_after_opening()
  tab.click("Play a blank as O")
  wait_for_move(tab)
  expect tab.stored(:local, "scene") == kept_scenes.with_correction_and_blank
  tab.close()

  later = open_kept(kept_scenes.with_correction_and_blank)
  expect later.texts(css(".total")) == ["20 applause"] and blanks(later) == "1 blank"
  expect requests(later) == ["The moon open", "The rose met", "The rain open"]
  expect your_rack(later) == "AGHILNPR" and headline(later) == "Otto is thinking…"
}

test "that scene goes on to an encore, and an arrow key on the replay's slider moves one turn" {
  set_time_limit(5m)
  tab = open_kept(kept_scenes.with_correction_and_blank)
  play_to_the_end(tab)
  expect tab.texts(css(".program li")) == [
    "BLOOM +20", "MAST +4", "GENTLE +12", "EAG… +0", "BRIDE +10", "STAR +14", "DEW +13", "PIER +4",
  ]
  expect headline(tab) == "A standing ovation" and blanks(tab) == "3 blanks"
  expect advice(tab) == "77 applause. You finished 7 of 8 words, 3 of them as first meant."
  expect (tab.stored(:local, "scene") else "").ends_with(`"fingerprint":"915cb48be982d5f5"}`)

  tab.click("Watch the replay")
  tab.click("Pause")
  expect tab.texts(css(".count")) == ["Turn 1 of 43"]
  tab.focus("Turn")
  tab.press("right")
  expect tab.texts(css(".count")) == ["Turn 2 of 43"]
  expect tab.texts(css(".corrected")) == ["You had corrected your opening to BLOOM."]
  for _ in 0..2 { tab.press("right") }
  expect tab.texts(css(".count")) == ["Turn 4 of 43"]
  expect headline(tab) == "You played a blank as O, hoping for BLOOM."
  tab.press("left")
  expect tab.texts(css(".count")) == ["Turn 3 of 43"] and tab.is_focused("Turn")
}

test "a link with a bad deal opens the kept scene, which goes on being kept" {
  tab = open_first_deal()
  spell_blo(tab)
  kept = tab.stored(:local, "scene")
  tab.visit("/?deal=abc")
  expect spelled(tab) == "BLO"
    and your_hope(tab) == "You hope for BLOOM"
    and your_rack(tab) == "AGILNPR"
  expect not tab.is_visible(apology) and tab.stored(:local, "scene") == kept
  tab.click("Hesitate")
  tab.reload()
  expect headline(tab) == "You hesitated. Ines is thinking…"
}
