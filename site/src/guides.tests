import test_tabs { css }
import ./helpers { headline, open_first_deal, open_kept, spell_bloom }
import ./kept_scenes

with test_tabs

test "keys don't reach the scene while a guide is open" {
  tab = open_first_deal()
  tab.click("How to play")
  tab.press(".")
  tab.press("escape")
  expect tab.count(css("dialog")) == 0 and headline(tab) == "Your turn."
}

test "the word list has every word, and marks the gestures that have been performed on any visit" {
  tab = open_first_deal()
  spell_bloom(tab)
  tab.reload()
  tab.click("Word list")
  shown = tab.texts(css(".gestures p")).join(", ").upper_ascii()
  expect shown.split_text(", ").list().map(word => Text(word)).sorted() == words.listed
  expect tab.texts(css(".known h3")) == ["The rose · performed"]
  expect tab.is_visible("168 words earn 12 gestures. The puppet has performed 1 of them.")
  tab.click("Close")
  expect tab.count(css("dialog")) == 0
}

test "the word list marks the gestures whose requests are open" {
  tab = open_first_deal()
  tab.click("Word list")
  expect tab.texts(css(".gestures .requested h3")) == ["The moon", "The rose", "The rain"]
  expect tab.count(css(".gestures .mark")) == 3
  tab.click("Close")
  spell_bloom(tab)
  tab.click("Word list")
  expect tab.texts(css(".gestures .requested h3")) == ["The moon", "The rain"]
  expect tab.count(css(".gestures .mark")) == 2
}

test "how to play covers requests, blanks, the encore and corrections, and says if a scene predates requests" {
  set_time_limit(120s)
  tab = open_first_deal()
  tab.click("How to play")
  expect ["three requests", "Play a blank", "Earn an encore", "Correct your opening"].all(
    rule => tab.has_text(css("dialog"), rule)
  )
  expect tab.count(css("dialog .alert")) == 0

  earlier = open_kept(kept_scenes.finished_before_requests)
  earlier.click("How to play")
  expect earlier.has_text(css("dialog .alert"), "it ends under the earlier rules")
}
