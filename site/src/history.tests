import random
import ./kept_scenes
import ./words

// If this fails, the scenes that people's browsers are keeping may no longer come back.
test "a scene that this page kept on an earlier visit comes back" {
  history = from_text(kept_scenes.at_blo) else panic("it wasn't brought back")
  expect history.scene.board.spelled == "BLO" and history.scene.your_hope == "BLOOM"
  expect history.to_text() == kept_scenes.at_blo
}

test "a scene that was kept before there were requests has none, however often it comes back" {
  history = from_text(kept_scenes.repicked_before_requests) else panic("it wasn't brought back")
  expect history.scene.board.spelled == "BLO" and history.scene.your_hope == "BLOOM"
  expect history.rules == :original and history.scene.standing.asked.is_empty()
  expect history.to_text()
    == kept_scenes.repicked_before_requests.replace(`"steps"`, `"rules":"original","steps"`)
  expect from_text(history.to_text())?.rules == :original
}

test "a correction comes back, and a scene that has lost or gained one is refused" {
  history = from_text(kept_scenes.corrected_opening) else panic("it wasn't brought back")
  expect history.scene.correctable_opening() == "BLOOM"
    and history.to_text() == kept_scenes.corrected_opening
  expect from_text(kept_scenes.corrected_opening.replace("correct", "pick")) is none
  expect from_text(kept_scenes.at_blo.replace(`"pick":"BIRD"`, `"correct":"BIRD"`)) is none
}

test "with no blank played, the first seven words go as they did before there were requests" {
  set_time_limit(120s)
  earlier = from_text(kept_scenes.finished_before_requests) else panic("it wasn't brought back")
  var history = History(earlier.deal)
  for step in earlier.steps { expect history.add(step) }
  expect history.scene.is_at_encore() and history.scene.revealed().is_empty()
  while not history.scene.is_over() { expect history.add(:partner) or history.add(:hesitate) }

  expect earlier.scene.is_over()
  for at, turn in earlier.scene.revealed() {
    now = history.scene.revealed()[at]
    expect (now.move, now.racks, now.hopes) == (turn.move, turn.racks, turn.hopes)
  }
}

test "text that isn't a kept scene is refused" {
  expect from_text(each("", "nonsense", "null", "[]", `{"deal":1}`, kept_scenes.at_blo[..60]))
    is none
}

test "steps that the scene doesn't allow, or that lead to another scene, are refused" {
  (part, other) = each(
    (`"deal":1`, `"deal":2`),
    (`"play"`, `"partner"`),
    (`"BIRD"`, `"WOLF"`),
    (`"partner"]`, `"partner","partner"]`),
    (`,"partner"]`, `]`),
    // These two have the same racks, and change only the requests.
    (`"with_requests"`, `"original"`),
    (`"rules":"with_requests",`, ""),
    // These two make the same moves, and change only a hope.
    (`"BLOOM"`, `"BELL"`),
    (`{"pick":"BIRD"},`, ""),
  )
  expect kept_scenes.at_blo.contains(part)
    and from_text(kept_scenes.at_blo.replace(part, other)) is none
}

test "a step that's refused isn't kept" {
  var history = History(1)
  for step in [Step.play, :blank, :partner, :pick("WOLF"), :correct("BLOOM")] {
    expect not history.add(step)
  }

  expect history.to_text() == History(1).to_text()
}

// The player may pick a word at any time, whether or not they can play it, and may try a
// correction or a blank, or hesitate.
fn whimsical_step(scene: Scene, edit whim: random.Rng) -> Step {
  if whim.chance(0.4) and whim.choice(words.within_reach(scene.board.spelled)) is some(word) {
    return :pick(word)
  }

  is_correcting = scene.correctable_opening() is not none and whim.chance(0.8)
  if is_correcting and whim.choice(words.within_reach(scene.board.spelled)) is some(word) {
    return :correct(word)
  }

  if whim.chance(0.3) { return :blank }
  if not scene.is_your_turn() { :partner } else if whim.chance(0.8) { :play } else { :hesitate }
}

test "a scene that's brought back now and then stays the same as one that never left" {
  set_time_limit(5m)
  deal = each(2, 3, 4)
  var stayed = Scene(deal), history = History(deal), whim = random.new(deal)
  while not stayed.is_over() {
    step = whimsical_step(stayed, edit whim)
    expect history.add(step) == take_step(edit stayed, step)
    if whim.chance(0.04) or stayed.is_over() {
      history = from_text(history.to_text()) else panic("it wasn't brought back")
    }

    expect history.scene.board == stayed.board and history.scene.your_hope == stayed.your_hope
    expect history.scene.standing == stayed.standing
    expect history.scene.correctable_opening() == stayed.correctable_opening()
  }

  expect history.scene.revealed() == stayed.revealed()
  expect stayed.revealed().any(turn => turn.correction is not none)
}
