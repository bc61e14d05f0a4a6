import test_tabs { BrowserTab, css, wait }
import ./helpers { advice, headline, open_first_deal, open_for, play_to_the_end, spelled }

with test_tabs

// The player opens with P and means PETAL, but Ines has no E, and the word turns into PLANET.
fn open_replay() -> BrowserTab {
  tab = open_first_deal()
  open_for(tab, "PETAL")
  expect tab.count(css(".thought")) == 0 and tab.count(css(".open-rack")) == 0
  play_to_the_end(tab)
  tab.click("Watch the replay")
  tab
}

fn thoughts(tab: BrowserTab) -> List<Text> {
  ["you", "ines", "otto"].flat_map(seat => tab.texts(css(".thought.{seat}")))
}

fn open_rack(tab: BrowserTab, seat: Str, tiles: Str = "li") -> Text {
  tab.texts(css(".partner.{seat} {tiles}")).join("")
}

test "the replay shows the hopes of the time, and not the word that came out" {
  set_time_limit(120s)
  tab = open_replay()
  expect headline(tab) == "You played P, hoping for PETAL."
  expect thoughts(tab) == ["PETAL", "ASTER", "AROMA"] and spelled(tab) == "P"
  expect tab.count(css(".stage .keepsake")) == 0

  tab.click("Next turn")
  expect headline(tab) == "Ines played L, hoping for PLANET."
  expect advice(tab) == "You hoped for PETAL. Otto hoped for PETAL."
  expect thoughts(tab) == ["PETAL", "PLANET", "PETAL"] and spelled(tab) == "PL"
  expect open_rack(tab, "you") == "ABGILNR" and open_rack(tab, "otto") == "ADEIMOPR"
  expect open_rack(tab, "ines") == "HLMORSTW"
  expect open_rack(tab, "ines", tiles: ".fits") == "LO"
  expect open_rack(tab, "ines", tiles: ".played") == "L"

  expect tab.texts(css(".hopes .row-link")) == [
    "You played P", "Ines played L", "Otto played A", "You played N",
    "Ines hesitated", "Otto played E", "You hesitated", "Ines played T",
  ]
  expect tab.texts(css(".hopes .hope"))[..9]
    == ["PETAL", "ASTER", "AROMA", "PETAL", "PLANET", "PETAL", "PLANET", "PLANET", "PLANET"]

  tab.click("Turn 5, Ines hesitated")
  expect headline(tab) == "Ines hesitated, hoping for PLANET."
  expect advice(tab) == "All three were of one mind."
    and open_rack(tab, "ines", tiles: ".fits") == ""

  tab.type("Turn", "9")
  expect thoughts(tab) == ["?", "REST", "SORROW"] and spelled(tab) == "S"
  expect advice(tab) == "You had no word in mind. Ines hoped for REST."
  expect tab.count(css(".stage .keepsake")) == 1

  tab.click(css(".program li:first-child button"))
  expect thoughts(tab) == ["PETAL", "ASTER", "AROMA"]
}

fn turn_number(tab: BrowserTab) -> Text { tab.value("Turn") }

test "the replay runs by itself until it's paused, stepped, finished or closed" {
  set_time_limit(120s)
  tab = open_replay()
  expect tab.is_disabled("Previous turn")
  wait(4.1s)
  expect turn_number(tab) == "3"
  tab.click("Pause")
  wait(5s)
  expect turn_number(tab) == "3"

  tab.click("Play")
  for _ in 0..3 { tab.press("left") }
  tab.press("right")
  wait(5s)
  expect turn_number(tab) == "2"

  tab.click(css(".program li:last-child button"))
  tab.click("Play")
  wait(1m)
  expect tab.is_disabled("Next turn")
  tab.click("Play")
  expect turn_number(tab) == "1"

  tab.click("Back to the curtain call")
  wait(5s)
  expect tab.count(css(".thought")) == 0
  tab.click("New scene")
  expect headline(tab) == "Your turn." and tab.count(css(".open-rack")) == 0
}
