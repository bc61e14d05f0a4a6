import test_tabs { css, wait }
import ./helpers { advice, headline, open_first_deal, play_to_the_end, your_rack }

with test_tabs

test "the curtain call adds up the scene, and a new scene starts from nothing" {
  set_time_limit(120s)
  tab = open_first_deal()
  play_to_the_end(tab)
  expect tab.texts(css(".story b"))
    == ["ASTRAL", "MEET", "SAIL", "SHOWER", "TOAD", "BRIDE", "EGRET"]
  expect tab.texts(css(".story .earned")) == ["+12", "+8", "+4", "+6", "+8", "+5", "+10"]
  expect tab.has_text(css(".story li:nth-child(3)"), "The puppet waves a paper boat out to sea.")
  expect tab.texts(css(".story small"))[1..3] == ["Just as Ines meant.", "Otto meant SORROW."]
  expect tab.texts(css(".program .understood span")) == ["ASTRAL", "MEET", "TOAD", "EGRET"]
  expect headline(tab) == "A standing ovation"
  expect advice(tab) == "53 applause. You finished 7 of 7 words, 4 of them as first meant."

  // MEET and BRIDE earn the same gesture.
  expect tab.is_visible("Your best is 53 applause. The puppet knows 6 of its 12 gestures.")
  expect tab.count(css(".keepsake")) == 6

  tab.click("Share this deal")
  expect (tab.copied() else "").ends_with("/?deal=1")

  tab.click("New scene")
  wait(5s)
  expect headline(tab) == "Your turn." and your_rack(tab).size == 8 and tab.address() == "/"
  expect tab.texts(css(".total")) == ["0 applause"] and tab.count(css(".keepsake")) == 0
}

test "a better score from an earlier visit is kept, and so are its gestures" {
  set_time_limit(120s)
  tab = open_first_deal()
  tab.store(:local, "career", `{"best_applause":70,"repertoire":["moon","tear"]}`)
  play_to_the_end(tab)
  expect tab.is_visible("Your best is 70 applause. The puppet knows 7 of its 12 gestures.")
}
