import test_tabs { BrowserTab, css }
import ./helpers {
  advice, headline, offered, open_deal, open_first_deal, open_for, play_until, scores, spell_bloom,
  spelled, wait_for_move, wait_for_panel, wait_for_partners_after_opening, your_hope, your_rack,
}

with test_tabs

test "an empty board offers a few words for each tile, and the rest on request" {
  tab = open_first_deal()
  expect tab.texts(css(".initial")).join("") == "ABGILNPR" and tab.count(css(".word")) == 24
  expect tab.texts(css(".more"))
    == ["9 more", "8 more", "7 more", "1 more", "5 more", "3 more", "7 more", "9 more"]
  tab.click("More words for N")
  expect offered(tab) == ["NAP", "NEST", "NIGHT", "NIMBLE", "NOD", "NOTE"]
  expect advice(tab).starts_with("Which word do you mean by N?")
}

test "a row ends by saying how many more words it opens" {
  tab = open_deal(2)
  more = css("[aria-label='Words for B'] .words > :last-child")
  expect tab.texts(more) == ["8 more"]
  tab.click(more)
  expect offered(tab).join(" ") == "BALLAD BALLET BEAM BED BELL BIRD BLOOM BOAT BOND BRIDE BRIGHT"
}

fn mark(tab: BrowserTab, word: Str) -> Text? {
  target = css(".word[aria-label={word}] .mark")
  if tab.count(target) == 0 { none } else { tab.attribute(target, "data-name") }
}

fn row(tab: BrowserTab, letter: Str) -> List<Text> {
  tab.texts(css("[aria-label='Words for {letter}'] .word")).map(text => {
    word = text.replace(" ", "")
    if mark(tab, word) is some(gesture) { "{word} {gesture}" } else { word }
  })
}

test "a row keeps its first word, and those that would meet a request come next, marked" {
  tab = open_first_deal()
  expect row(tab, "B") == ["BALLET", "BEAM moon", "BLOOM rose"]
  expect row(tab, "P") == ["PETAL rose", "PLANET moon", "PATTER rain"]
  expect tab.attribute("BEAM", "aria-description") == "Would meet the request for the moon"
  tab.click("More words for B")
  expect row(tab, "B")[..5] == ["BALLET", "BEAM moon", "BLOOM rose", "BRIDE", "BRIGHT"]

  // A word that can only be hoped for is marked too.
  tab.click("BLOOM")
  expect tab.count(css(".choices")) == 0 and mark(tab, "BEAM") == "moon"
}

test "no word is marked for a request that has been met" {
  tab = open_first_deal()
  expect row(tab, "A") == ["ASTRAL moon", "ASTER rose", "AROMA rose"]
  spell_bloom(tab)
  tab.click("Go on")
  expect tab.count(css(".mark[data-name=rose]")) == 0 and mark(tab, "HALO") == "moon"
}

fn explains_rows(tab: BrowserTab) -> Bool { tab.screen().contains("A row's first word") }

test "a row's first word is explained only while there's a row" {
  tab = open_first_deal()
  expect tab.count(css(".choices")) == 8 and explains_rows(tab)
  tab.click("Tile B")
  expect tab.count(css(".choices")) == 1 and explains_rows(tab)
  tab.click("BLOOM")
  expect tab.count(css(".choices")) == 0 and not explains_rows(tab)
  wait_for_partners_after_opening()
  expect advice(tab).starts_with("Your hope needs O")
  expect tab.count(css(".choices")) == 0 and not explains_rows(tab)
  expect tab.screen().contains("A bar is the chance")
}

test "the bars under a word agree with the player's rack and the partners' cards" {
  tab = open_first_deal()
  tab.click("Tile N")
  bar = css("[aria-label=NIGHT] .need:nth-child(3).ines .meter span")
  card = tab.attribute(css(".ines .letters li", showing: "I"), "aria-label") else ""
  expect tab.attribute(bar, "style") == "width: {card.cut(' ').0};"
  expect tab.attribute(css("[aria-label=NIGHT] .need:nth-child(2).you .meter span"), "style")
    == "width: 100%;"
  expect tab.attribute(css("[aria-label=NIGHT] .need:nth-child(5).you .meter span"), "style")
    == "width: 0%;"
}

// The widths of a word's bars in percent, from the next letter to the last.
fn bars(tab: BrowserTab, word: Str) -> List<Int> {
  List.filled_by(tab.count(css("[aria-label={word}] .need")), at => {
    bar = css("[aria-label={word}] .need:nth-child({at + 2}) .meter span")
    tab.attribute(bar, "style")?.strip_prefix("width: ")?.strip_suffix("%;")?.to_int()
      else panic("every bar has a width")
  })
}

test "a bar is empty if the word will have used up the player's tile" {
  tab = open_deal(2)
  expect your_rack(tab) == "BDEGNOPR"
  expect bars(tab, "EASE") == [100, 68, 53, 0]
}

test "a bar is empty if the word will have used up a partner's tile" {
  tab = open_deal(7)
  expect bars(tab, "SORROW") == [100, 63, 68, 100, 0, 34]
  expect bars(tab, "EGRET") == [100, 35, 68, 0, 60]
  tab.click("Tile R")
  expect bars(tab, "REGRET") == [100, 79, 35, 0, 0, 60]
}

test "a letter that comes twice but falls to different hands keeps both bars" {
  expect bars(open_deal(7), "SETTLE") == [100, 79, 60, 100, 60, 79]
}

test "a partner's card shows what they hold now, though the word will use it up" {
  tab = open_deal(7)
  tab.click("SORROW")
  expect tab.attribute(css(".ines .letters li", showing: "O"), "aria-label") == "63% chance of O"
  expect bars(tab, "SORROW") == [63, 68, 100, 0, 34]
}

test "hesitations can pass a repeated letter to a hand that may still hold it" {
  tab = open_deal(10)
  tab.click("EASE")
  wait_for_partners_after_opening()
  expect spelled(tab) == "E" and headline(tab) == "Otto hesitated. Your turn."
  [yours, ines, otto] = bars(tab, "EASE") else panic("three letters are left")
  expect yours == 100 and ines > 0 and otto > 0
  expect tab.attribute(css(".ines .letters li", showing: "S"), "aria-label")
    == "{ines}% chance of S"
  expect tab.attribute(css(".otto .letters li", showing: "E"), "aria-label")
    == "{otto}% chance of E"
}

test "a pick that corrects the opening changes the player's hope, and plays nothing" {
  tab = open_first_deal()
  open_for(tab, "BLOOM")
  wait_for_panel()
  tab.click("BALLAD")
  expect your_hope(tab) == "You hope for BALLAD" and spelled(tab) == "B"
  wait_for_partners_after_opening()
  expect offered(tab) == ["BLOOM"] and tab.count(css(".choices")) == 0
  tab.click("BLOOM")
  expect spelled(tab) == "BLO"
}

test "a pick during Otto's turn changes the player's hope, and plays nothing" {
  tab = open_first_deal()
  tab.click("Hesitate")
  wait_for_move(tab)
  tab.click("HERON")
  expect your_hope(tab) == "You hope for HERON" and spelled(tab) == "H"
  expect headline(tab) == "Ines played H. Otto is thinking…"
}

test "the word that a partner seems to mean is marked with their name" {
  tab = open_first_deal()
  open_for(tab, "PETAL")
  expect tab.count(css(".guess")) == 0
  wait_for_move(tab)
  expect tab.count(css(".guess")) == 1 and tab.count(css("[aria-label=PLANET] .guess.ines")) == 1
}

test "a double click doesn't choose whichever word has moved under the pointer" {
  set_time_limit(120s)
  tab = open_first_deal()
  tab.resize(1280, 720)
  tab.click("Tile A")
  tab.double_click("AROMA")
  expect spelled(tab) == "A" and your_hope(tab) == "You hope for AROMA"
  expect advice(tab).starts_with("You've opened for AROMA.")
}

test "a word that the scene has had already is marked" {
  set_time_limit(120s)
  tab = open_deal(9)

  // The first word is ASTER, and Otto opens the second with another A.
  play_until(tab, () => scores(tab).size == 1 and spelled(tab) == "A")
  expect tab.count(css(".repeat")) == 1 and tab.attribute(css(".repeat"), "aria-label") == "ASTER"
}

test "on a phone, each row's count of more words is on one line, beside the row's first word" {
  set_time_limit(120s)
  tab = open_deal(each(1, 7))
  tab.resize(390, 800)
  for letter in tab.texts(css(".initial")) {
    group = "[aria-label='Words for {letter}']"
    if tab.count(css("{group} .more")) == 0 { continue }
    (first, more) =
      (tab.bounding_box(css("{group} .word:first-child")), tab.bounding_box(css("{group} .more")))

    // "more" alone is under 30 pixels wide.
    expect more.y == first.y and more.width > 35.0
  }
}
