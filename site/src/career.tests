import test_tabs { css, wait }
import ./helpers { open_first_deal, wait_for_partners, wait_for_partners_after_opening }

with test_tabs

test "two tabs that are played at once keep each other's gestures" {
  (one, other) = (open_first_deal(), open_first_deal())
  one.click("Tile B")
  one.click("BLOOM")
  other.click("Tile P")
  other.click("PLANET")
  wait_for_partners_after_opening()
  one.click("Hesitate")
  other.click("Tile N")
  wait_for_partners()
  other.click("Hesitate")
  wait(1.5s)
  expect one.texts(css(".program .done span")) == ["BLOOM"]
  expect other.texts(css(".program .done span")) == ["PLANET"]
  for tab in [one, other] {
    tab.reload()
    tab.click("Word list")
    expect tab.texts(css(".known h3")) == ["The moon · performed", "The rose · performed"]
  }
}
