import test_tabs { BrowserTab, css, wait }
import ./helpers {
  advice, headline, open_deal, open_first_deal, play_to_the_end, play_words, spelled, your_rack,
}

with test_tabs

test "the curtain call adds up the scene, and a new scene starts from nothing" {
  set_time_limit(120s)
  tab = open_first_deal()
  play_to_the_end(tab)
  expect tab.texts(css(".story b")) == ["ASTRAL", "MEET", "DART", "SHORE", "WEEP", "GOLD", "NE…"]
  expect tab.texts(css(".story .earned")) == ["+22", "+8", "+4", "+5", "+4", "+8", "+0"]
  expect tab.has_text(css(".story li:nth-child(4)"), "The puppet waves a paper boat out to sea.")
  expect tab.texts(css(".story small"))[1..3] == ["Just as Ines meant.", "Otto meant DROWSE."]
  expect tab.texts(css(".program .as-meant span")) == ["ASTRAL", "MEET", "GOLD"]
  expect headline(tab) == "Warm applause"
  expect advice(tab) == "51 applause. You finished 6 of 7 words, 3 of them as first meant."

  // The dropped word earns no gesture.
  expect tab.is_visible("Your best is 51 applause. The puppet knows 6 of its 12 gestures.")
  expect tab.count(css(".stage .keepsake")) == 6

  tab.click("Share this deal")
  expect (tab.copied() else "").ends_with("/?deal=1")

  tab.click("New scene")
  wait(5s)
  expect headline(tab) == "Your turn." and your_rack(tab).size == 8 and tab.address() == "/"
  expect tab.texts(css(".total")) == ["0 applause"] and tab.count(css(".stage .keepsake")) == 0
}

test "a gesture that two words earn is counted once" {
  set_time_limit(120s)
  tab = open_deal(9)
  play_to_the_end(tab)
  expect tab.texts(css(".story b")) == ["ASTER", "ADORE", "LEAP", "SETTLE", "SEA", "DEW", "AGILE"]

  // LEAP and AGILE earn the same gesture.
  expect tab.is_visible("Your best is 51 applause. The puppet knows 6 of its 12 gestures.")
  expect tab.count(css(".stage .keepsake")) == 6
}

test "a better score from an earlier visit is kept, and so are its gestures" {
  set_time_limit(120s)
  tab = open_first_deal()
  tab.store(:local, "career", `{"best_applause":70,"repertoire":["moon","rain"]}`)
  play_to_the_end(tab)

  // The scene's six gestures include the moon, but not the rain.
  expect tab.is_visible("Your best is 70 applause. The puppet knows 7 of its 12 gestures.")
}

const encore_call =
  "All three requests are met, so the audience calls for an encore: an eighth word!"

fn expect_not_over(tab: BrowserTab) {
  expect tab.count(css(".story, .the-end, .thought, .open-rack")) == 0
  expect not tab.is_visible("Watch the replay") and tab.count(css(".program button:enabled")) == 0
  expect (tab.stored(:local, "career") else "").contains(`"best_applause":0,`)
}

test "the curtain call, the best score and the replay wait for an encore, even after a reload" {
  set_time_limit(5m)
  tab = open_deal(78)
  play_words(tab, 6)
  expect tab.count(css(".encore")) == 0 and tab.count(css(".program li")) == 7
  play_words(tab, 7)
  expect tab.texts(css(".program li")) == [
    "ASTRAL +12", "BLOOM +20", "DEAR +18", "BRIDE +5", "AGILE +5", "THORN +5", "DAWN +18", "Encore",
  ]
  expect tab.texts(css(".total")) == ["83 applause"] and tab.texts(css(".encore")) == [encore_call]
  expect_not_over(tab)
  tab.reload()
  expect tab.texts(css(".encore")) == ["This eighth word is the encore."]
  expect_not_over(tab)

  play_to_the_end(tab)
  expect tab.texts(css(".program li"))[7..] == ["OBOE +4"] and tab.count(css(".story li")) == 8
  expect advice(tab) == "87 applause. You finished 8 of 8 words, 4 of them as first meant."
  expect headline(tab) == "Three hands, one mind" and tab.screen().contains("Your best is 87 ")
  tab.reload()
  tab.click("Watch the replay")
  expect tab.count(css(".program button:enabled")) == 8
  tab.click(css(".program li:last-child button"))
  expect spelled(tab) == "O" and tab.texts(css(".program .replayed")) == ["OBOE +4"]
}

test "an encore is announced as soon as it's earned, and ends the scene even if it's dropped" {
  set_time_limit(120s)
  tab = open_deal(3)
  play_words(tab, 6)
  expect tab.texts(css(".encore")) == [encore_call]
  tab.click("Go on")
  expect tab.count(css(".encore")) == 0 and tab.is_visible("You've earned an encore")
  play_words(tab, 7)
  expect tab.texts(css(".encore")) == [encore_call]
  play_to_the_end(tab)
  expect tab.texts(css(".program li")) == [
    "BALLET +12", "EMBER +10", "AM… +0", "TRILL +20", "ASTER +20", "MOON +18", "ADORE +5", "EG… +0",
  ]
  expect advice(tab).starts_with("85 applause. You finished 6 of 8 words")
}

test "the buttons stay in sight under the longest story" {
  set_time_limit(5m)
  tab = open_deal(78)
  play_to_the_end(tab)
  tab.resize(1280, 720)
  (button, panel) = (tab.bounding_box("Watch the replay"), tab.bounding_box(css(".panel")))
  expect button.y + button.height < panel.y + panel.height <= 720.0
}
