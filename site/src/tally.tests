import test_tabs { css }
import ./helpers { open_deal, your_rack }

with test_tabs

test "each request is shown by name and picture, and a link gives the racks that it always did" {
  tab = open_deal(1)
  expect your_rack(tab) == "ABGILNPR"
  expect tab.texts(css(".requests b")) == ["The moon", "The rose", "The rain"]
  for at, name in ["moon", "rose", "rain"] {
    expect tab.attribute(css(".requests li:nth-child({at + 1}) .keepsake"), "data-gesture") == name
  }

  expect open_deal(-1).texts(css(".requests b")) == ["The tear", "The boat", "The heart"]
}
