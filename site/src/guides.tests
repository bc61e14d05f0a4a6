import test_tabs { css }
import ./helpers { headline, open_first_deal, spell_bloom }

with test_tabs

test "keys don't reach the scene while a guide is open" {
  tab = open_first_deal()
  tab.click("How to play")
  tab.press(".")
  tab.press("escape")
  expect tab.count(css("dialog")) == 0 and headline(tab) == "Your turn."
}

test "the word list has every word, and marks the gestures that have been performed on any visit" {
  tab = open_first_deal()
  spell_bloom(tab)
  tab.reload()
  tab.click("Word list")
  shown = tab.texts(css(".gestures p")).join(", ").upper_ascii()
  expect shown.split_text(", ").list().map(word => Text(word)).sorted() == words.listed
  expect tab.texts(css(".known h3")) == ["The rose · performed"]
  expect tab.is_visible("168 words earn 12 gestures. The puppet has performed 1 of them.")
  tab.click("Close")
  expect tab.count(css("dialog")) == 0
}

test "the word list marks the gestures whose requests are open" {
  tab = open_first_deal()
  tab.click("Word list")
  expect tab.texts(css(".gestures .requested h3")) == ["The moon", "The rose", "The rain"]
  expect tab.count(css(".gestures .mark")) == 3
  tab.click("Close")
  spell_bloom(tab)
  tab.click("Word list")
  expect tab.texts(css(".gestures .requested h3")) == ["The moon", "The rain"]
  expect tab.count(css(".gestures .mark")) == 2
}
