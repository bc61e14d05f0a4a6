import test_tabs { css }
import ./helpers {
  advice, blanks, headline, open_deal, play_to_the_end, requests, spell_bloom, your_rack,
}

with test_tabs

test "each request is shown by name and picture, and a link gives the racks that it always did" {
  tab = open_deal(1)
  expect your_rack(tab) == "ABGILNPR"
  expect tab.texts(css(".requests b")) == ["The moon", "The rose", "The rain"]
  for at, name in ["moon", "rose", "rain"] {
    expect tab.attribute(css(".requests li:nth-child({at + 1}) .keepsake"), "data-gesture") == name
  }

  expect open_deal(-1).texts(css(".requests b")) == ["The tear", "The boat", "The heart"]
}

test "the page says so when a word meets a request, though a partner finished it" {
  tab = open_deal(1)
  expect requests(tab) == ["The moon open", "The rose open", "The rain open"]
  spell_bloom(tab)
  expect tab.texts(css(".reward")) == ["Request met for the rose: +10 and a blank."]
  expect tab.texts(css(".applause b")) == ["+20"]
  expect requests(tab) == ["The moon open", "The rose met", "The rain open"]
  tab.reload()
  expect requests(tab) == ["The moon open", "The rose met", "The rain open"]
  expect tab.texts(css(".total")) == ["20 applause"]
}

test "each request pays once, and the curtain call says which words met them" {
  set_time_limit(120s)
  tab = open_deal(1)
  spell_bloom(tab)
  play_to_the_end(tab)
  expect tab.texts(css(".program li"))
    == ["BLOOM +20", "AM… +0", "PIER +4", "GROW +8", "PATTER +22", "ALAS +4", "TENDER +12"]
  expect tab.texts(css(".story .reward"))
    == ["Request met for the rose: +10 and a blank.", "Request met for the rain: +10 and a blank."]
  expect requests(tab) == ["The moon open", "The rose met", "The rain met"]
  expect headline(tab) == "A standing ovation" and advice(tab).starts_with("70 applause.")

  // The unused blanks have added nothing, and end with the scene.
  expect blanks(tab) == "3 blanks"
  tab.click("New scene")
  expect blanks(tab) == "1 blank"
}
