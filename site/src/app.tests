import test_tabs { css, wait }
import ./helpers {
  advice, headline, offered, open_deal, open_first_deal, open_for, requests, scores, spell_bloom,
  spell_pla, spelled, wait_for_move, wait_for_partners, wait_for_partners_after_opening, your_hope,
  your_rack,
}

with test_tabs

test "README.md's example runs as shown" {
  tab = open_first_deal()
  expect your_rack(tab) == "ABGILNPR"
  expect requests(tab) == ["The moon open", "The rose open", "The rain open"]
  tab.click(css("[aria-label='Words for B'] [aria-label=BLOOM]"))
  wait_for_partners_after_opening()
  expect spelled(tab) == "BLO"
  tab.click("Hesitate")
  wait_for_partners()
  expect tab.texts(css(".placed.ines")) == ["L", "O"]
    and tab.texts(css(".placed.otto")) == ["O", "M"]
  expect headline(tab) == "BLOOM! The puppet stoops to smell a rose."
    and scores(tab) == ["BLOOM +20"]
}

test "the three hands add their letters in turn, each in its own color" {
  tab = open_first_deal()
  expect your_rack(tab) == "ABGILNPR" and headline(tab) == "Your turn."
  open_for(tab, "BLOOM")
  expect headline(tab) == "You played B. Ines is thinking…"
  expect your_rack(tab) == "AGILNPR" and tab.count(css(".hand.ines.moving")) == 1
  wait_for_partners_after_opening()
  expect headline(tab) == "Otto played O. Your turn."
  expect ["you", "ines", "otto"].map(seat => tab.texts(css(".placed.{seat}")).join(""))
    == ["B", "L", "O"]
  expect advice(tab)
    == "Your hope needs O, which isn't on your rack. You can play a blank in its place."
}

test "a word that the player meant counts double, and the racks are filled for the next" {
  tab = open_first_deal()
  spell_bloom(tab)
  expect headline(tab) == "BLOOM! The puppet stoops to smell a rose." and spelled(tab) == "BLOOM"
  expect advice(tab) == "That's just what you meant, so it counts double: 10 applause."
  expect tab.texts(css(".program li")) == ["BLOOM +20", "2", "3", "4", "5", "6", "7"]
  expect tab.texts(css(".total")) == ["20 applause"]
  wait(5s)
  expect spelled(tab) == "" and your_rack(tab) == "AGHILNPR" and headline(tab) == "Your turn."
}

test "a word that the player didn't mean counts once" {
  tab = open_first_deal()
  open_for(tab, "NIGHT")
  expect your_hope(tab) == "You hope for NIGHT"
  wait_for_move(tab)
  expect your_hope(tab) == "No word in mind yet"
  wait_for_move(tab)
  expect advice(tab) == "It isn't what you first meant, but it earns 3 applause."
  expect scores(tab) == ["NOD +3"]
}

test "a tile is played at once if it continues the player's hope" {
  tab = open_first_deal()
  tab.press("p")
  tab.click("PLANET")
  wait_for_partners_after_opening()
  expect tab.texts(css(".tile:enabled")) == ["N"]
  tab.press("n")
  expect spelled(tab) == "PLAN"
}

test "a lifted tile narrows the words, and can be put back" {
  tab = open_first_deal()
  tab.click("Tile I")
  expect offered(tab) == ["IDLE", "IGNITE", "IRIS", "ISLE"]
  tab.click("Tile I")
  expect tab.count(css(".word")) > 4
  tab.press("i")
  tab.press("escape")
  expect tab.count(css(".word")) > 4 and spelled(tab) == ""
}

test "a key that's held down lifts its tile once, and either case of the letter will do" {
  tab = open_first_deal()
  lifted = css(".tile[aria-pressed=true]")
  tab.key_down("B")
  expect tab.texts(lifted) == ["B"]
  for _ in 0..3 {
    tab.key_repeat("B")
    expect tab.texts(lifted) == ["B"]
  }

  tab.key_up("B")
  tab.press("b")
  expect tab.count(lifted) == 0 and spelled(tab) == "" and your_rack(tab) == "ABGILNPR"
}

test "keys do nothing out of turn, during a gesture, or for a letter that isn't on the rack" {
  tab = open_first_deal()
  tab.press("w")
  tab.press("ctrl+b")
  expect tab.count(css(".tile[aria-pressed=true]")) == 0
  tab.press("b")
  tab.click("BLOOM")
  tab.press("l")
  tab.press(".")
  expect headline(tab) == "You played B. Ines is thinking…" and tab.is_disabled("Hesitate")
  wait_for_partners_after_opening()
  tab.press(".")
  wait_for_partners()
  tab.press(".")
  tab.press("a")
  wait(5s)
  expect headline(tab) == "Your turn." and tab.count(css(".tile[aria-pressed=true]")) == 0
}

test "the pause after a word can be cut short, and a partner then takes just one turn" {
  tab = open_first_deal()
  open_for(tab, "GENTLE")
  wait_for_partners_after_opening()
  tab.click("Hesitate")
  wait_for_move(tab)
  expect spelled(tab) == "GROW" and tab.texts(css(".applause b")) == ["+14"]
  tab.click("Go on")
  expect headline(tab) == "Otto is thinking…" and spelled(tab) == ""
  wait(10s)
  expect headline(tab) == "Otto played M. Your turn."
  expect advice(tab) == "Pick a word. It counts double if it's the one that Otto meant."
}

test "three hesitations in a row drop the word, after a warning" {
  tab = open_first_deal()
  spell_pla(tab)

  // Only the player has the N that PLANET needs.
  tab.click("Hesitate")
  expect not tab.is_visible("One more drops the word")
  wait_for_move(tab)
  expect tab.is_visible("One more drops the word")
  wait_for_move(tab)
  expect headline(tab) == "All three hesitated at PLA, and the strings go slack."
  expect tab.texts(css(".program .dropped")) == ["PLA… +0"]
    and tab.count(css(".stage .keepsake")) == 0
}

test "the page fits a phone, with the stage and the rack on its first screen" {
  set_time_limit(120s)
  tab = open_first_deal()
  tab.resize(360, 700)
  expect not tab.overflows_horizontally(css("html"))
  rack = tab.bounding_box(css(".rack"))
  expect rack.y + rack.height < 700.0
}

test "a phone's first screen has the score, the requests and the blanks, with the stage and the rack" {
  set_time_limit(120s)

  // Deal 174 asks for the gestures with the longest names.
  tab = open_deal(each(1, 174))
  tab.resize(390, 800)
  expect not tab.overflows_horizontally(css("html"))
    and not tab.overflows_horizontally(css(".requests"))
  for part in [".stage", ".total", ".requests", ".blanks", ".rack"] {
    box = tab.bounding_box(css(part))
    expect box.y >= 0.0 and box.y + box.height <= 800.0
  }
}

test "random clicks and keys break nothing" {
  set_time_limit(120s)
  open_first_deal().run_random_steps(40)
}

test "the partners' cards stay clear of the panel in a narrow window" {
  set_time_limit(120s)
  tab = open_first_deal()
  tab.resize(each(880, 1024, 1280), 700)
  card = tab.bounding_box(css(".partner.otto"))
  expect card.x + card.width < tab.bounding_box(css(".panel")).x
}
