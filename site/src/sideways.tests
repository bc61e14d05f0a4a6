import test_tabs { BrowserTab, css }
import ./helpers {
  expect_in_sight, headline, open_on_phone, play_to_the_end, wait_for_move, wait_for_partners,
  wait_for_partners_after_opening,
}

with test_tabs

// This scrolls only as far as it has to.
fn scroll_to(tab: BrowserTab, target: Str) { tab.hover(target) }

test "on a phone that's held sideways, the stage is in sight from the first pick to the replay" {
  set_time_limit(5m)
  (width, height) = each((844, 390), (667, 375))
  tab = open_on_phone(1, width, height)
  for target in ["ROSE", "BLOOM"] {
    scroll_to(tab, target)
    expect_in_sight(tab, [css(".theater"), target], width, height)
  }

  tab.tap("BLOOM")
  wait_for_partners_after_opening()
  scroll_to(tab, "Hesitate")
  expect_in_sight(tab, [css(".theater"), "Hesitate"], width, height)
  tab.tap("Hesitate")
  wait_for_partners()
  expect headline(tab) == "BLOOM! The puppet stoops to smell a rose."
  expect_in_sight(tab, [css(".theater")], width, height)

  play_to_the_end(tab)
  tab.tap("Watch the replay")
  expect_in_sight(tab, [css(".theater"), "Next turn"], width, height)
}

// Wherever each of these screens is scrolled to, the stage is whole, large enough to read, and
// clear of the rest. Every target can be brought into sight beside it.
fn expect_stage_stays(tab: BrowserTab, targets: [Text]) {
  for (width, height) in [(568, 320), (667, 331), (740, 360), (853, 533), (932, 430), (1096, 411)] {
    tab.resize(width, height)
    for target in [css("h1")] + targets + [css(".partner.otto"), css(".program"), css(".tally")] {
      scroll_to(tab, target)
      expect_in_sight(tab, [css(".theater")], width, height)
      stage = tab.bounding_box(css(".theater"))
      parts = tab.bounding_boxes(css(".masthead, .tally, .panel, .partners, .program"))
      expect stage.width >= 240.0 and not parts.any(part => part.overlaps(stage))
      if targets.has(target) { expect_in_sight(tab, [target], width, height) }
    }

    expect not tab.overflows_horizontally(css(".panel"))
  }
}

test "no sideways screen lets the stage out of sight, at any part of a scene" {
  set_time_limit(5m)
  tab = open_on_phone(1, 844, 390)
  expect_stage_stays(tab, ["Tile A", "ROSE"])
  tab.tap("BLOOM")
  expect_stage_stays(tab, ["BRIGHT"])
  wait_for_partners_after_opening()
  expect_stage_stays(tab, ["Hesitate", css(".play-blank")])
  tab.tap(css(".play-blank"))
  wait_for_move(tab)
  expect_stage_stays(tab, ["Go on"])
  play_to_the_end(tab)
  expect_stage_stays(tab, ["Watch the replay"])
  tab.tap("Watch the replay")
  expect_stage_stays(tab, ["Next turn", "Back to the curtain call"])
}
