import test_tabs { BrowserTab, css, wait }
import ./helpers {
  expect_in_sight, headline, open_on_phone, play_to_the_end, wait_for_partners,
  wait_for_partners_after_opening,
}

with test_tabs

// This scrolls only as far as it has to.
fn scroll_to(tab: BrowserTab, target: Str) { tab.hover(target) }

test "on a phone that's held sideways, the stage is in sight from the first pick to the replay" {
  set_time_limit(5m)
  (width, height) = each((844, 390), (667, 375))
  tab = open_on_phone(1, width, height)
  for target in ["ROSE", "BLOOM"] {
    scroll_to(tab, target)
    expect_in_sight(tab, [css(".theater"), target], width, height)
  }

  tab.tap("BLOOM")
  wait_for_partners_after_opening()
  scroll_to(tab, "Hesitate")
  expect_in_sight(tab, [css(".theater"), "Hesitate"], width, height)
  tab.tap("Hesitate")
  wait_for_partners()
  expect headline(tab) == "BLOOM! The puppet stoops to smell a rose."
  expect_in_sight(tab, [css(".theater")], width, height)

  play_to_the_end(tab)
  tab.tap("Watch the replay")
  expect_in_sight(tab, [css(".theater"), "Next turn"], width, height)
}
