import test_tabs { BrowserTab, css, wait }
import ./helpers { open_first_deal, spell_bloom }

with test_tabs

fn pose_of(tab: BrowserTab) -> Text? { tab.attribute(css(".puppet .torso"), "transform") }

test "a finished word moves the puppet, which then comes back to rest" {
  tab = open_first_deal()
  at_rest = pose_of(tab)
  spell_bloom(tab)
  wait(1s)
  expect pose_of(tab) != at_rest
  wait(4s)
  expect pose_of(tab) == at_rest
}

test "with reduced motion, the puppet holds one pose for the length of its gesture" {
  set_time_limit(120s)
  tab = open_first_deal()
  tab.set_reduced_motion(true)
  at_rest = pose_of(tab)
  spell_bloom(tab)
  wait(1s)
  held = pose_of(tab)
  expect held != at_rest
  for time in [1s, 2s] {
    wait(time)
    expect pose_of(tab) == held
  }

  wait(1.1s)
  expect pose_of(tab) == at_rest
}

test "a gesture leaves its keepsake on the stage" {
  tab = open_first_deal()
  expect tab.count(css(".stage .keepsake")) == 0
  spell_bloom(tab)
  expect tab.attribute(css(".stage .keepsake"), "data-gesture") == "rose"
  wait(6s)
  expect tab.attribute(css(".stage .keepsake"), "data-gesture") == "rose"
}
