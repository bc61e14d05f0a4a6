import test_tabs { css }
import ./helpers {
  ended_words, open_first_deal, open_for, wait_for_move, wait_for_partners,
  wait_for_partners_after_opening,
}

with test_tabs

test "two tabs that are played at once keep each other's gestures" {
  (one, other) = (open_first_deal(), open_first_deal())
  open_for(one, "BLOOM")
  open_for(other, "PLANET")
  wait_for_partners_after_opening()
  one.click("Hesitate")
  other.click("Tile N")
  wait_for_partners()
  other.click("Hesitate")
  wait_for_move(other)
  expect ended_words(one) == ["BLOOM"]
  expect ended_words(other) == ["PLANET"]
  for tab in [one, other] {
    tab.reload()
    tab.click("Word list")
    expect tab.texts(css(".known h3")) == ["The moon · performed", "The rose · performed"]
  }
}
