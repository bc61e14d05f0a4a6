import test_tabs { css }
import ./helpers { open_deal, open_first_deal, spell_pla, wait_for_move, wait_for_panel }
import ./scene { Scene }

with test_tabs

test "a partner's card crosses out the letters that were played or couldn't be" {
  tab = open_first_deal()
  expect tab.texts(css(".clue")) == ["Hasn't moved yet.", "Hasn't moved yet."]
  expect tab.count(css(".lacked")) == 0 and tab.count(css(".ines .letters li")) == 16
  spell_pla(tab)
  expect tab.texts(css(".otto .lacked .letter")) == ["A"]
  expect tab.texts(css(".otto .clue")) == ["Played A, perhaps hoping for PLANET."]
  tab.click("Tile N")
  wait_for_move(tab)
  expect tab.texts(css(".ines .clue")) == ["Hesitated at PLAN, so had no E."]
  expect tab.texts(css(".ines .lacked .letter")) == ["E", "L"]
  expect tab.attribute(css(".ines .letters li", showing: "E"), "aria-label") == "Has no E"
}

test "the gauges of a full rack add up to eight letters" {
  tab = open_first_deal()
  var total = 0
  for letter in rack.alphabet.map(rack.name) {
    label = tab.attribute(css(".otto .letters li", showing: letter), "aria-label") else ""
    percent = label.cut('%').0.to_int() else panic("a fresh rack has no certainties")
    gauge = css(".otto [aria-label='{label}'] .gauge span")
    expect tab.attribute(gauge, "style") == "height: {percent}%;"
    total += percent
  }

  // Each of the sixteen figures is rounded.
  expect (total - 800).abs() <= 8
}

test "a card's figures can be read without the pointer, and follow the play" {
  tab = open_first_deal()
  figure = css(".ines .letters li:nth-child(8) .figure")
  expect tab.texts(css(".ines .letters li:nth-child(8) .letter")) == ["L"]
  expect tab.is_visible(figure) and tab.texts(figure) == ["60"]
  spell_pla(tab)
  expect tab.is_visible(figure) and tab.texts(figure) == ["0"]
}

// The same scene is played off the page, with the player taking the first word that they can.
test "after every move, each card shows the board's figures, and no tooltip lingers with others" {
  set_time_limit(120s)
  deal = each(2, 3)
  tab = open_deal(deal)
  var scene = Scene(deal)
  while not scene.is_over() {
    if scene.let_partner_move() {
      tab.hover(css(".ines .letters li:first-child"))
      wait_for_move(tab)
    } else if tab.texts(css(".choices .word")).first()?.replace(" ", "") is some(word) {
      tab.click(word)
      scene.hope_for(word)
      expect scene.play_your_letter()
    } else {
      tab.click("Hesitate")
      expect scene.hesitate()
    }

    for partner in seat.partners {
      hunch = scene.board.hunches.of(partner)
      expect tab.texts(css(".{partner.name} .letters .figure"))
        == rack.alphabet.map(letter => "{hunch.percent(letter)}")
    }

    expect tab.count(css("[role=tooltip]")) == 0
    if scene.plays().last()?.ending is not none {
      tab.click("Go on")
      wait_for_panel()
    }
  }
}

test "a figure is clear of its gauge, and of the strokes that rule a letter out" {
  set_time_limit(120s)
  tab = open_first_deal()
  spell_pla(tab)
  tab.resize(each(390, 1280), 800)
  for place in [".otto .lacked", ".otto .letters li:nth-child(4)"] {
    figure = tab.bounding_box(css("{place} .figure"))
    for part in [".gauge", ".letter"] {
      expect figure.y + figure.height <= tab.bounding_box(css("{place} {part}")).y
    }
  }
}
