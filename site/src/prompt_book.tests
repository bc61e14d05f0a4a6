import test_tabs { css, wait }
import ./helpers { advice, offered, open_first_deal, play_until, spelled, wait_for_partners }

with test_tabs

test "an empty board offers a few words for each tile, and the rest on request" {
  tab = open_first_deal()
  expect tab.texts(css(".initial")).join("") == "ABGILNPR" and tab.count(css(".word")) == 24
  expect tab.texts(css(".more")) == ["+9", "+8", "+7", "+1", "+5", "+3", "+7", "+9"]
  tab.click("More words for N")
  expect offered(tab) == ["NAP", "NEST", "NIGHT", "NIMBLE", "NOD", "NOTE"]
  expect advice(tab).starts_with("Which word do you mean by N?")
}

test "the bars under a word agree with the player's rack and the partners' cards" {
  tab = open_first_deal()
  tab.click("Tile N")
  bar = css("[aria-label=NIGHT] .need:nth-child(3).ines .meter span")
  card = tab.attribute(css(".ines .letters li", text: "I"), "aria-label") else ""
  expect tab.attribute(bar, "style") == "width: {card.cut(' ').0};"
  expect tab.attribute(css("[aria-label=NIGHT] .need:nth-child(2).you .meter span"), "style")
    == "width: 100%;"
  expect tab.attribute(css("[aria-label=NIGHT] .need:nth-child(5).you .meter span"), "style")
    == "width: 0%;"
}

test "choosing a word during a partner's turn changes the player's hope, and plays nothing" {
  tab = open_first_deal()
  tab.click("Tile B")
  tab.click("BLOOM")
  tab.click("BALLAD")
  expect tab.texts(css(".wish")) == ["You hope for BALLAD"] and spelled(tab) == "B"
  wait_for_partners()
  expect offered(tab) == ["BLOOM"] and tab.count(css(".choices")) == 0
  tab.click("BLOOM")
  expect spelled(tab) == "BLO"
}

test "the word that a partner seems to mean is marked with their name" {
  tab = open_first_deal()
  tab.click("Tile P")
  tab.click("PETAL")
  expect tab.count(css(".guess")) == 0
  wait(1.5s)
  expect tab.count(css(".guess")) == 1 and tab.count(css("[aria-label=PLANET] .guess.ines")) == 1
}

test "a double click doesn't choose whichever word has moved under the pointer" {
  set_time_limit(120s)
  tab = open_first_deal()
  tab.resize(1280, 720)
  tab.click("Tile A")
  tab.double_click("AROMA")
  expect spelled(tab) == "A" and tab.texts(css(".wish")) == ["You hope for AROMA"]
}

test "a word that the scene has had already is marked" {
  set_time_limit(120s)
  tab = open_first_deal()

  // The third word is SAIL, and Otto opens the fourth with another S.
  play_until(tab, () => tab.count(css(".program .done")) == 3 and spelled(tab) == "S")
  expect tab.count(css(".repeat")) == 1 and tab.attribute(css(".repeat"), "aria-label") == "SAIL"
}
