import test_tabs { BrowserTab, becomes_true, css, wait }
import ./helpers {
  advice, headline, is_paused, open_deal, open_first_deal, open_on_phone, play_words, scores,
  spell_bloom, spelled, take_first_offer, tap_spot, wait_for_move, wait_for_partners,
  wait_for_partners_after_opening, your_hope, your_rack,
}

with test_tabs

fn wait_out_pause(tab: BrowserTab) { expect becomes_true(5s, () => not is_paused(tab)) }

// Leaves the puppet smelling the rose.
fn finish_bloom_on_phone() -> BrowserTab {
  tab = open_on_phone(1, 390, 800)
  tab.tap("BLOOM")
  wait_for_partners_after_opening()
  tab.tap("Hesitate")
  wait_for_partners()
  tab
}

fn expect_second_word_untouched(tab: BrowserTab) {
  expect spelled(tab) == "" and your_rack(tab) == "AGHILNPR" and headline(tab) == "Your turn."
  expect your_hope(tab) == "No word in mind yet"
}

test "a tap just after a pause has ended by itself plays nothing, then or later" {
  set_time_limit(120s)
  tab = finish_bloom_on_phone()
  wait_out_pause(tab)
  wait(0.25s)
  tab.tap("HALO")
  expect_second_word_untouched(tab)
  if each(true, false) {
    wait(2s)
    expect_second_word_untouched(tab)
    tab.reload()
    expect_second_word_untouched(tab)
  } else {
    wait(0.75s)
    tab.tap("HALO")
    expect spelled(tab) == "H"
  }
}

test "a slow second tap on Go on plays nothing, though a key works at once" {
  set_time_limit(120s)
  tab = finish_bloom_on_phone()
  spot = tab.bounding_box("Go on")
  tap_spot(tab, spot)
  wait(0.55s)
  if each(true, false) {
    tap_spot(tab, spot)
    expect_second_word_untouched(tab)
  } else {
    tab.press(".")
    expect headline(tab) == "You hesitated. Ines is thinking…"
  }
}

test "a slow second tap doesn't change the opening, or delay Ines" {
  set_time_limit(120s)
  tab = open_on_phone(1, 390, 800)
  spot = tab.bounding_box("BLOOM")
  tap_spot(tab, spot)
  wait(0.55s)
  tap_spot(tab, spot)
  expect advice(tab) == "You've opened for BLOOM. You can correct it."
  wait(2.35s)
  expect spelled(tab) == "B"
  wait(0.15s)
  expect spelled(tab) == "BL"
  wait_for_move(tab)
  tab.tap("Hesitate")
  wait_for_partners()
  expect scores(tab) == ["BLOOM +20"]
}

test "a slow second click doesn't change the opening" {
  set_time_limit(120s)
  tab = open_first_deal()
  tab.point_at("AROMA", 48.0, 30.0)
  for _ in 0..2 {
    tab.pointer_down()
    tab.pointer_up()
    wait(0.55s)
  }

  expect advice(tab) == "You've opened for AROMA. You can correct it."
}

test "a tap a second later corrects the opening, and a late one doesn't leave the curtain call" {
  set_time_limit(5m)
  tab = open_on_phone(1, 390, 800)
  tab.tap("BEAM")
  wait(1s)
  tab.tap("BLOOM")
  expect advice(tab) == "You've opened for BLOOM. You can correct it."
  play_words(tab, 7)
  wait_out_pause(tab)
  wait(0.25s)
  tab.tap("New scene")
  wait(2s)
  expect advice(tab) == "70 applause. You finished 6 of 7 words, 4 of them as first meant."
}

// A selector for each button inside `selector` that can be pressed.
fn buttons_in(tab: BrowserTab, selector: Str) -> List<Text> {
  var buttons = List<Text>()
  if tab.count(css("{selector} button:enabled")) == 0 { return buttons }
  for child in 1..=tab.count(css("{selector} > *")) {
    inner = "{selector} > :nth-child({child})"
    if tab.count(css("{inner}:is(button):enabled")) == 1 {
      buttons.push(inner)
    } else {
      buttons.extend(buttons_in(tab, inner))
    }
  }

  buttons
}

// Clicks everything on the panel as its 0.7 seconds begin, and again just before they end. Returns
// how many buttons it has.
fn expect_clicks_ignored(tab: BrowserTab) -> Int {
  (screen, kept) = (tab.screen(), tab.stored(:local, "scene"))
  buttons = buttons_in(tab, ".panel")
  for time in [0.65s, 0.1s] {
    for button in buttons { tab.click(css(button)) }
    expect tab.screen() == screen
    wait(time)
  }

  expect tab.screen() == screen and tab.stored(:local, "scene") == kept and tab.copied() is none
  buttons.size
}

// Each of the player's moves comes just after the 0.7 seconds, if there are any, and has to count.
test "nothing on the panel takes a click for 0.7 seconds after any opening or pause in a scene" {
  set_time_limit(5m)
  is_impatient = each(true, false)

  // In this deal the player often begins the next word, and there's an encore.
  tab = open_deal(78)
  var ignored = 0
  while tab.count(css(".story")) == 0 {
    if is_paused(tab) {
      if is_impatient { tab.click("Go on") } else { wait_out_pause(tab) }
      ignored += expect_clicks_ignored(tab)
    } else if headline(tab).ends_with("Your turn.") {
      before = tab.stored(:local, "scene")
      take_first_offer(tab)
      expect tab.stored(:local, "scene") != before
      if advice(tab).starts_with("You've opened") { ignored += expect_clicks_ignored(tab) }
    } else {
      before = headline(tab)
      expect becomes_true(3s, () => headline(tab) != before)
    }
  }

  expect ignored > 50 and advice(tab).starts_with("87 applause.")
  tab.click("New scene")
  expect tab.texts(css(".total")) == ["0 applause"]
}

test "a press that begins too soon isn't acted on when it's let go, and doesn't take the focus" {
  set_time_limit(120s)
  tab = finish_bloom_on_phone()
  tab.tap("Go on")
  wait(0.6s)
  is_finger = each(true, false)
  tab.point_at("HALO", 20.0, 20.0)
  if is_finger { tab.finger_down("HALO", 20.0, 20.0) } else { tab.pointer_down() }
  wait(0.2s)
  if is_finger { tab.finger_up() } else { tab.pointer_up() }
  expect_second_word_untouched(tab)
  expect not tab.is_focused("HALO")
  tab.tap("HALO")
  expect spelled(tab) == "H"
}

test "the keyboard and the buttons at the top work while the panel ignores clicks" {
  tab = open_first_deal()
  spell_bloom(tab)
  tab.click("Go on")
  tab.click("Word list")
  tab.click("Close")
  tab.press("h")
  expect advice(tab).starts_with("Which word do you mean by H?")
  tab.press_in("HALO", "enter")
  expect advice(tab) == "You've opened for HALO. You can correct it."
  tab.click("HERON")
  expect advice(tab) == "You've opened for HALO. You can correct it."
  tab.press_in("HARP", "space")
  expect advice(tab) == "You've opened for HARP. You can correct it."
}

test "the replay takes a click at once, even just after the last pause" {
  set_time_limit(120s)
  tab = open_first_deal()
  play_words(tab, 7)
  tab.click("Go on")
  tab.click("Watch the replay")
  expect tab.count(css(".story")) == 1
  tab.press_in("Watch the replay", "enter")
  tab.click("Next turn")
  expect tab.value("Turn") == "2"
}

test "an opening just after a pause has its own 0.7 seconds, and a correction starts none" {
  tab = open_first_deal()
  spell_bloom(tab)
  tab.click("Go on")
  wait(0.5s)
  tab.press_in("HALO", "enter")
  wait(0.65s)
  tab.click("HERON")
  expect advice(tab) == "You've opened for HALO. You can correct it."
  wait(0.1s)
  for word in ["HERON", "HARP"] {
    tab.click(word)
    expect advice(tab) == "You've opened for {word}. You can correct it."
  }
}
