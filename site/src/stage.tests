import test_tabs { css, wait }
import ./helpers { open_first_deal, spell_bloom }

with test_tabs

test "a finished word moves the puppet, which then comes back to rest" {
  tab = open_first_deal()
  at_rest = tab.attribute(css(".puppet .torso"), "transform")
  spell_bloom(tab)
  wait(1s)
  expect tab.attribute(css(".puppet .torso"), "transform") != at_rest
  wait(4s)
  expect tab.attribute(css(".puppet .torso"), "transform") == at_rest
}

test "a gesture leaves its keepsake on the stage" {
  tab = open_first_deal()
  expect tab.count(css(".stage .keepsake")) == 0
  spell_bloom(tab)
  expect tab.attribute(css(".stage .keepsake"), "data-gesture") == "rose"
  wait(6s)
  expect tab.attribute(css(".stage .keepsake"), "data-gesture") == "rose"
}
