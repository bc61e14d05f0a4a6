import test_tabs { BoundingBox, BrowserTab, css, open_blank_tab, open_tab, wait }

pub fn open_deal(deal: Int) -> BrowserTab {
  tab = open_tab("/?deal={deal}")
  tab.set_frame_rate(4)
  tab
}

// In deal 1, the player holds ABGILNPR, Ines holds HLMORSTW, and Otto holds ADEIMOPR.
pub fn open_first_deal() -> BrowserTab { open_deal(1) }

pub fn open_on_phone(deal: Int, width: Int, height: Int) -> BrowserTab {
  tab = open_blank_tab()
  tab.add_touch_screen()
  tab.resize(width, height)
  tab.visit("/?deal={deal}")
  tab.set_frame_rate(4)
  tab
}

// Taps the middle of a place on the screen, whatever is there by now.
pub fn tap_spot(tab: BrowserTab, spot: BoundingBox) {
  page = tab.bounding_box(css("html"))
  tab.finger_down(css("html"), spot.x + spot.width / 2.0, spot.y + spot.height / 2.0 - page.y)
  tab.finger_up()
}

// Each target is wholly on a screen of this size, none covers another, and the page doesn't scroll
// sideways.
pub fn expect_in_sight(tab: BrowserTab, targets: [Text], width: Int, height: Int) {
  boxes = targets.map(target => tab.bounding_box(target))
  for at, box in boxes {
    expect box.x >= 0.0 and box.x + box.width <= F64(width)
    expect box.y >= 0.0 and box.y + box.height <= F64(height)
    expect not boxes[..at].any(other => other.overlaps(box))
  }

  expect not tab.overflows_horizontally(css("html"))
}

pub fn open_kept(text: Str) -> BrowserTab {
  tab = open_blank_tab()
  tab.store(:local, "scene", text)
  tab.visit("/")
  tab.set_frame_rate(4)
  tab
}

// Each of these is a little longer than a partner thinks. Ines takes longer to answer the player's
// opening. A test that's about the timing writes out its own times instead.
const time_for_move = 1.45s
const time_for_answer = 3.05s

// Waits just long enough for the partner who has begun to think.
pub fn wait_for_move(tab: BrowserTab) {
  is_opened = headline(tab).starts_with("You played") and spelled(tab).size == 1
  wait(if is_opened { time_for_answer } else { time_for_move })
}

pub fn wait_for_partners() { wait(time_for_move * 2) }

pub fn wait_for_partners_after_opening() { wait(time_for_answer + time_for_move) }

// The panel ignores clicks for a moment after a pause, and after the player's opening letter.
pub fn wait_for_panel() { wait(0.75s) }

pub fn headline(tab: BrowserTab) -> Text { tab.texts(css(".cue h2")).join("") }

pub fn advice(tab: BrowserTab) -> Text { tab.texts(css(".cue p")).join("") }

pub fn spelled(tab: BrowserTab) -> Text { tab.texts(css(".placed text")).join("") }

pub fn is_paused(tab: BrowserTab) -> Bool { tab.count(css(".applause")) > 0 }

pub fn your_rack(tab: BrowserTab) -> Text { tab.texts(css(".rack .tile")).join("") }

pub fn your_hope(tab: BrowserTab) -> Text { tab.texts(css(".hope")).join("") }

const ended_word = ".program .done"

// Each word that has ended, with its applause, as in "BLOOM +20".
pub fn scores(tab: BrowserTab) -> List<Text> { tab.texts(css(ended_word)) }

pub fn ended_words(tab: BrowserTab) -> List<Text> { tab.texts(css("{ended_word} span")) }

pub fn requests(tab: BrowserTab) -> List<Text> { tab.texts(css(".requests li")) }

pub fn blanks(tab: BrowserTab) -> Text { tab.texts(css(".blanks")).join("") }

// The words in the prompt book, in alphabetical order. Each letter is in a box of its own.
pub fn offered(tab: BrowserTab) -> List<Text> {
  tab.texts(css(".word")).map(word => word.replace(" ", "")).sorted()
}

// Lifts the word's first tile, which brings out its whole row, and then picks the word.
pub fn open_for(tab: BrowserTab, word: Str) {
  tab.click("Tile {Char(word[0])}")
  tab.click(word)
}

// In deal 1, the player means PLANET by P, and the partners add L and A.
pub fn spell_pla(tab: BrowserTab) {
  open_for(tab, "PLANET")
  wait_for_partners_after_opening()
}

// In deal 1, the player means BLOOM by B, and the partners add L and O.
pub fn spell_blo(tab: BrowserTab) {
  open_for(tab, "BLOOM")
  wait_for_partners_after_opening()
}

// The turns are B, L, O, the player's hesitation, O and M.
pub fn spell_bloom(tab: BrowserTab) {
  spell_blo(tab)
  tab.click("Hesitate")
  wait_for_partners()
}

// Takes the first word on offer, or hesitates if there's none.
pub fn take_first_offer(tab: BrowserTab) {
  first = tab.texts(css(".choices .word")).first()?.replace(" ", "")
  tab.click(first else "Hesitate")
}

pub fn play_until(tab: BrowserTab, is_done: fn() -> Bool) {
  while not is_done() {
    if headline(tab).ends_with("Your turn.") { take_first_offer(tab) }
    was_paused = is_paused(tab)
    wait_for_move(tab)
    if was_paused and not is_paused(tab) { wait_for_panel() }
  }
}

pub fn play_words(tab: BrowserTab, count: Int) { play_until(tab, () => scores(tab).size == count) }

pub fn play_to_the_end(tab: BrowserTab) { play_until(tab, () => tab.count(css(".story")) > 0) }
