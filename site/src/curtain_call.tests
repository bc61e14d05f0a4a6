import test_tabs { css, wait }
import ./helpers { advice, headline, open_deal, open_first_deal, play_to_the_end, your_rack }

with test_tabs

test "the curtain call adds up the scene, and a new scene starts from nothing" {
  set_time_limit(120s)
  tab = open_first_deal()
  play_to_the_end(tab)
  expect tab.texts(css(".story b")) == ["ASTRAL", "MEET", "DART", "SHORE", "WEEP", "GOLD", "NE…"]
  expect tab.texts(css(".story .earned")) == ["+22", "+8", "+4", "+5", "+4", "+8", "+0"]
  expect tab.has_text(css(".story li:nth-child(4)"), "The puppet waves a paper boat out to sea.")
  expect tab.texts(css(".story small"))[1..3] == ["Just as Ines meant.", "Otto meant DROWSE."]
  expect tab.texts(css(".program .understood span")) == ["ASTRAL", "MEET", "GOLD"]
  expect headline(tab) == "Warm applause"
  expect advice(tab) == "51 applause. You finished 6 of 7 words, 3 of them as first meant."

  // The dropped word earns no gesture.
  expect tab.is_visible("Your best is 51 applause. The puppet knows 6 of its 12 gestures.")
  expect tab.count(css(".stage .keepsake")) == 6

  tab.click("Share this deal")
  expect (tab.copied() else "").ends_with("/?deal=1")

  tab.click("New scene")
  wait(5s)
  expect headline(tab) == "Your turn." and your_rack(tab).size == 8 and tab.address() == "/"
  expect tab.texts(css(".total")) == ["0 applause"] and tab.count(css(".stage .keepsake")) == 0
}

test "a gesture that two words earn is counted once" {
  set_time_limit(120s)
  tab = open_deal(9)
  play_to_the_end(tab)
  expect tab.texts(css(".story b")) == ["ASTER", "ADORE", "LEAP", "SETTLE", "SEA", "DEW", "AGILE"]

  // LEAP and AGILE earn the same gesture.
  expect tab.is_visible("Your best is 51 applause. The puppet knows 6 of its 12 gestures.")
  expect tab.count(css(".stage .keepsake")) == 6
}

test "a better score from an earlier visit is kept, and so are its gestures" {
  set_time_limit(120s)
  tab = open_first_deal()
  tab.store(:local, "career", `{"best_applause":70,"repertoire":["moon","rain"]}`)
  play_to_the_end(tab)

  // The scene's six gestures include the moon, but not the rain.
  expect tab.is_visible("Your best is 70 applause. The puppet knows 7 of its 12 gestures.")
}
