import test_tabs { css, wait }
import ./helpers {
  headline, open_first_deal, play_words, spell_blo, spell_bloom, spelled, your_rack,
}

with test_tabs

test "leaving a scene asks first, no key plays meanwhile, and declining loses nothing" {
  tab = open_first_deal()
  career = `{"best_applause":50,"repertoire":["rose"]}`
  tab.store(:local, "career", career)
  spell_blo(tab)
  tab.click("New scene")
  tab.press(".")
  tab.click("Keep playing")
  expect headline(tab) == "Otto played O. Your turn." and spelled(tab) == "BLO"
  tab.reload()
  expect headline(tab) == "Otto played O. Your turn." and spelled(tab) == "BLO"

  tab.click("New scene")
  tab.click("Start a new scene")
  expect spelled(tab) == "" and tab.texts(css(".total")) == ["0 applause"]
  expect tab.stored(:local, "career") == career
  dealt = your_rack(tab)
  tab.reload()
  expect spelled(tab) == "" and dealt.size == 8 and your_rack(tab) == dealt
}

test "no key plays after a click beside the question, and Escape declines" {
  set_time_limit(120s)
  tab = open_first_deal()
  spell_blo(tab)
  tab.click("New scene")
  tab.point_at(css("dialog"), -30.0, -30.0)
  tab.pointer_down()
  tab.pointer_up()
  tab.press(".")
  expect tab.count(css("dialog")) == 1
  tab.press("escape")
  expect tab.count(css("dialog")) == 0 and headline(tab) == "Otto played O. Your turn."
  tab.press(".")
  expect headline(tab) == "You hesitated. Ines is thinking…"
}

test "before any move, a new scene is dealt at once, and is kept in place of a link's" {
  tab = open_first_deal()
  tab.click("New scene")
  dealt = your_rack(tab)
  expect tab.count(css("dialog")) == 0 and tab.address() == "/" and dealt != "ABGILNPR"
  tab.reload()
  expect your_rack(tab) == dealt
}

test "a new scene on a link's untouched deal replaces the kept scene without asking" {
  tab = open_first_deal()
  spell_blo(tab)
  tab.visit("/?deal=2")
  tab.click("New scene")
  dealt = your_rack(tab)
  expect tab.count(css("dialog")) == 0 and dealt.size == 8 and dealt != "BDEGNOPR"
  tab.visit("/")
  expect your_rack(tab) == dealt and spelled(tab) == ""
}

test "nothing of a scene that was left happens in the next" {
  tab = open_first_deal()

  // Either Ines is thinking, or the puppet is performing.
  if each(true, false) {
    spell_blo(tab)
    tab.click("Hesitate")
  } else {
    spell_bloom(tab)
  }

  tab.click("New scene")
  tab.click("Start a new scene")
  expect headline(tab) == "Your turn." and tab.count(css(".stage .keepsake")) == 0
  wait(10s)
  expect headline(tab) == "Your turn." and tab.texts(css(".total")) == ["0 applause"]
}

test "a scene that ends while the question is open is still there on declining" {
  set_time_limit(120s)
  tab = open_first_deal()
  play_words(tab, 7)
  tab.click("New scene")
  wait(10s)
  tab.click("Keep playing")
  expect headline(tab) == "Warm applause" and tab.count("New scene") == 1
}

test "the way out of a scene is clear of the title, and well above the tiles and Hesitate" {
  set_time_limit(120s)
  tab = open_first_deal()
  tab.resize(each(360, 500, 630, 880, 1280), 700)
  (way_out, title) = (tab.bounding_box("New scene"), tab.bounding_box(css("h1")))
  expect way_out.x >= title.x + title.width or way_out.y >= title.y + title.height
  for target in [css(".rack"), css(".hesitation")] {
    expect tab.bounding_box(target).y - (way_out.y + way_out.height) > 100.0
  }
}
