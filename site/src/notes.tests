import test_tabs { css, wait }
import ./helpers { open_deal, open_first_deal, play_to_the_end, wait_for_partners }
import ./scene { Scene }

with test_tabs

test "a partner's card crosses out the letters that were played or couldn't be" {
  tab = open_first_deal()
  expect tab.texts(css(".clue")) == ["Hasn't moved yet.", "Hasn't moved yet."]
  expect tab.count(css(".lacked")) == 0 and tab.count(css(".ines .letters li")) == 16
  tab.click("Tile P")
  tab.click("PLANET")
  wait_for_partners()
  expect tab.texts(css(".otto .lacked")) == ["A"]
  expect tab.texts(css(".otto .clue")) == ["Played A, perhaps hoping for PLANET."]
  tab.click("Tile N")
  wait(1.5s)
  expect tab.texts(css(".ines .clue")) == ["Hesitated at PLAN, so had no E."]
  expect tab.texts(css(".ines .lacked")) == ["E", "L"]
  expect tab.attribute(css(".ines .letters li", text: "E"), "aria-label") == "Has no E"
}

test "the gauges of a full rack add up to eight letters" {
  tab = open_first_deal()
  var total = 0
  for letter in rack.alphabet.map(rack.name) {
    label = tab.attribute(css(".otto .letters li", text: letter), "aria-label") else ""
    percent = label.cut('%').0.to_int() else panic("a fresh rack has no certainties")
    gauge = css(".otto [aria-label='{label}'] .gauge span")
    expect tab.attribute(gauge, "style") == "height: {percent}%;"
    total += percent
  }

  // Each of the sixteen figures is rounded.
  expect (total - 800).abs() <= 8
}

test "the keyboard can read the figures that the pointer can" {
  set_time_limit(120s)
  tab = open_first_deal()
  tab.hover(css(".ines .letters li", text: "E"))
  wait(1s)
  expect tab.texts(css("[role=tooltip]")) == ["79% chance of E"]

  tab.hover(css("h1"))
  tab.focus("Music")
  tab.press("tab")
  wait(1s)
  expect tab.texts(css("[role=tooltip]")).join("").contains("E 79%")
}

test "whatever has a tooltip can take the focus, or is inside something else that has one and can" {
  set_time_limit(120s)
  out_of_reach = css("[data-tip]:not(button, [tabindex='0'], [data-tip][tabindex='0'] *)")
  tab = open_first_deal()
  expect tab.count(css("[data-tip]")) > 0 and tab.count(out_of_reach) == 0
  play_to_the_end(tab)
  expect tab.count(out_of_reach) == 0
  tab.click("Watch the replay")
  expect tab.count(out_of_reach) == 0
}

test "a letter under the pointer isn't still called likely once it's been played" {
  tab = open_first_deal()
  tab.click("Tile P")
  tab.click("PLANET")
  tab.hover(css(".ines .letters li", text: "L"))
  wait_for_partners()
  expect tab.attribute(css(".ines .letters li", text: "L"), "aria-label") == "Has no L"
  expect tab.texts(css("[role=tooltip]")).all(tip => tip == "Has no L")
}

// The same scene is played off the page, with the player taking the first word that they can.
test "after every move, each card shows the board's figures, and nothing else gives any" {
  set_time_limit(120s)
  deal = each(2, 3)
  tab = open_deal(deal)
  var scene = Scene(deal)
  while not scene.board.is_over() {
    if scene.let_partner_move() {
      tab.hover(css(".ines .letters li:first-child"))
      wait(1.45s)
    } else if tab.texts(css(".choices .word")).first()?.replace(" ", "") is some(word) {
      tab.click(word)
      scene.hope_for(word)
      expect scene.play_your_letter()
    } else {
      tab.click("Hesitate")
      expect scene.hesitate()
    }

    for partner in seat.partners {
      hunch = scene.board.hunches.of(partner)
      expect tab.texts(css(".{partner.name} .letters .figure"))
        == rack.alphabet.map(letter => "{hunch.percent(letter)}")
    }

    expect tab.count(css("[role=tooltip]")) == 0
    if scene.plays().last()?.ending is not none { tab.click("Go on") }
  }
}
