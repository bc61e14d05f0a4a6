import test_tabs { BrowserTab, becomes_true, css, wait }
import ./helpers {
  advice, headline, open_first_deal, open_on_phone, play_until, spelled, tap_spot,
  wait_for_partners, wait_for_partners_after_opening, your_rack,
}

with test_tabs

fn is_paused(tab: BrowserTab) -> Bool { tab.count(css(".applause")) > 0 }

fn wait_out_pause(tab: BrowserTab) { expect becomes_true(5s, () => not is_paused(tab)) }

// Leaves the puppet smelling the rose.
fn finish_bloom_on_phone() -> BrowserTab {
  tab = open_on_phone(1, 390, 800)
  tab.tap("BLOOM")
  wait_for_partners_after_opening()
  tab.tap("Hesitate")
  wait_for_partners()
  tab
}

fn expect_second_word_untouched(tab: BrowserTab) {
  expect spelled(tab) == "" and your_rack(tab) == "AGHILNPR" and headline(tab) == "Your turn."
  expect tab.texts(css(".wish")) == ["No word in mind yet"]
}

test "a tap just after a pause has ended by itself plays nothing, then or later" {
  set_time_limit(120s)
  tab = finish_bloom_on_phone()
  wait_out_pause(tab)
  wait(0.25s)
  tab.tap("HALO")
  expect_second_word_untouched(tab)
  if each(true, false) {
    wait(2s)
    expect_second_word_untouched(tab)
    tab.reload()
    expect_second_word_untouched(tab)
  } else {
    wait(0.75s)
    tab.tap("HALO")
    expect spelled(tab) == "H"
  }
}

test "a slow second tap on Go on plays nothing, though a key works at once" {
  set_time_limit(120s)
  tab = finish_bloom_on_phone()
  spot = tab.bounding_box("Go on")
  tap_spot(tab, spot)
  wait(0.55s)
  if each(true, false) {
    tap_spot(tab, spot)
    expect_second_word_untouched(tab)
  } else {
    tab.press(".")
    expect headline(tab) == "You hesitated. Ines is thinking…"
  }
}

test "a slow second tap doesn't change the opening, or delay Ines" {
  set_time_limit(120s)
  tab = open_on_phone(1, 390, 800)
  spot = tab.bounding_box("BLOOM")
  tap_spot(tab, spot)
  wait(0.55s)
  tap_spot(tab, spot)
  expect advice(tab) == "You've opened for BLOOM. You can correct it."
  wait(2.35s)
  expect spelled(tab) == "B"
  wait(0.15s)
  expect spelled(tab) == "BL"
  wait(1.45s)
  tab.tap("Hesitate")
  wait_for_partners()
  expect tab.texts(css(".program .done")) == ["BLOOM +20"]
}

test "a slow second click doesn't change the opening" {
  set_time_limit(120s)
  tab = open_first_deal()
  tab.point_at("AROMA", 48.0, 30.0)
  for _ in 0..2 {
    tab.pointer_down()
    tab.pointer_up()
    wait(0.55s)
  }

  expect advice(tab) == "You've opened for AROMA. You can correct it."
}

test "a tap a second later corrects the opening, and a late one doesn't leave the curtain call" {
  set_time_limit(5m)
  tab = open_on_phone(1, 390, 800)
  tab.tap("BEAM")
  wait(1s)
  tab.tap("BLOOM")
  expect advice(tab) == "You've opened for BLOOM. You can correct it."
  play_until(tab, () => tab.count(css(".program .done")) == 7)
  wait_out_pause(tab)
  wait(0.25s)
  tab.tap("New scene")
  wait(2s)
  expect advice(tab) == "70 applause. You finished 6 of 7 words, 4 of them as first meant."
}
