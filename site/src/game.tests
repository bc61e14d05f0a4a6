import test_tabs { BrowserTab, css, open_tab }
import ./helpers { ended_words, spelled, take_first_offer, wait_for_move, wait_for_panel }
import ./scene { dealt_letters }

with test_tabs

// A rack or a hope could be given away by any of these, without changing the page's text.
const attribute_names: List<Text> = [
  "class", "style", "transform", "title", "aria-label", "data-tip",
]

// Adds a line for this element and each one inside it, whether or not it shows.
fn add_elements(edit lines: List<Text>, tab: BrowserTab, selector: Str) {
  values = attribute_names.filter_map(name => tab.attribute(css(selector), name))
  lines.push("{selector}: {values.join(" | ")}")
  for child in 1..=tab.count(css("{selector} > *")) {
    add_elements(edit lines, tab, "{selector} > :nth-child({child})")
  }
}

fn elements(tab: BrowserTab) -> List<Text> {
  var lines = List<Text>()
  add_elements(edit lines, tab, "main")
  lines
}

// The first line is the address, which names the deal.
fn shown(tab: BrowserTab) -> List<Text> { tab.screen().lines()[1..].map(line => Text(line)) }

fn expect_alike(one: BrowserTab, other: BrowserTab) {
  expect shown(one) == shown(other)
  expect one.count(css("*")) == other.count(css("*"))
}

// Two deals that give the player the same tiles and requests, and lead to the same play for this
// many turns.
data Twins { one: Int, other: Int, turns: Int, words: List<Text>, spelled: Text }

// These were found by a search. Between them, each of the sixteen letters is held by Ines in just
// one twin at some point, and likewise by Otto. In each pair their hopes differ too.
const all_twins: List<Twins> = [
  Twins { one: 606_990, other: 858_450, turns: 13, words: ["EASE", "ADORE"], spelled: "B" },
  Twins { one: 49_726, other: 874_066, turns: 13, words: ["DOTE", "HEA…"], spelled: "GE" },
  Twins { one: 491_824, other: 1_163_704, turns: 13, words: ["ADORE", "EAS…"], spelled: "G" },
]

test "during a scene, the page is the same whatever the partners hold and hope for" {
  set_time_limit(5m)
  twins = all_twins[each(0..3)]
  expect dealt_letters(twins.one, :ines) != dealt_letters(twins.other, :ines)
  expect dealt_letters(twins.one, :otto) != dealt_letters(twins.other, :otto)

  tabs = [twins.one, twins.other].map(deal => open_tab("/?deal={deal}", browser: "{deal}"))
  for tab in tabs { tab.set_frame_rate(4) }
  expect_alike(tabs[0], tabs[1])
  for turn in 0..twins.turns {
    if turn % 3 == 0 {
      for tab in tabs { take_first_offer(tab) }
    } else {
      wait_for_move(tabs[0])
    }

    expect_alike(tabs[0], tabs[1])

    // Reading every element takes seconds, so it's done once a round, and at the end of each word.
    has_ended = tabs[0].count(css(".applause")) > 0
    if has_ended or turn % 3 == 2 { expect elements(tabs[0]) == elements(tabs[1]) }
    if has_ended {
      for tab in tabs { tab.click("Go on") }
      expect_alike(tabs[0], tabs[1])
      wait_for_panel()
    }
  }

  expect ended_words(tabs[0]) == twins.words and spelled(tabs[0]) == twins.spelled

  // A scene that has come back gives nothing away either.
  before = shown(tabs[0])
  for tab in tabs { tab.reload() }
  expect_alike(tabs[0], tabs[1])
  expect shown(tabs[0]) == before and elements(tabs[0]) == elements(tabs[1])
}
