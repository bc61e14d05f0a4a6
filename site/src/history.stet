// A scene together with the steps that led to it, which are what the browser keeps. A scene is
// brought back by taking those steps again, so it's bound by every rule of one that never left.
import json { Json }
import ./requests { Rules }
import ./scene { Scene }

// A pick changes only the hope, even just after an opening. Scenes that were kept before there were
// corrections have such picks, and must keep their applause.
pub type Step = pick(Text) | correct(Text) | play | blank | hesitate | partner
Step is Json

pub type History {
  pub readonly deal: Int,
  pub readonly rules: Rules,
  pub readonly scene: Scene,
  steps: List<Step> = [],
}
  // Every history begins complete, and stays so. As a plain claim on the type, this would have to
  // assume that dealing and moving never panic.
  claim every method {
    if is_complete(old self) { is_complete(self) }
  }

// The fingerprint shows whether the steps still lead to the scene that they did at the time.
// What was kept before there were requests doesn't name its rules.
data Kept { deal: Int, rules: Rules = :original, steps: List<Step>, fingerprint: Text }
Kept is Json { is_saved = true }

pub fn History.new(deal: Int, rules: Rules = :with_requests) -> History {
  claim is_complete(result) and result.steps.is_empty()
  claim result.deal == deal and result.rules == rules

  History { deal, rules, scene: Scene(deal, rules: rules) }
}

// Returns false, and changes nothing, if the scene doesn't allow the step.
pub fn History.add(edit self, step: Step) -> Bool {
  claim @deal == old @deal and @rules == old @rules
  claim if result { @steps == old @steps + [step] } else { identical(self, old self) }
  claim if next_scene(old @scene, step) returns next {
    if result { identical(next, some(@scene)) } else { next is none }
  }

  if not take_step(edit @scene, step) { return false }
  @steps.push(step)
  true
}

fn take_step(edit scene: Scene, step: Step) -> Bool {
  match step {
    :pick(word) => {
      scene.hope_for(word)
      scene.your_hope == word
    }
    :correct(word) => scene.correct_opening(word)
    :play => scene.play_your_letter()
    :blank => scene.play_blank()
    :hesitate => scene.hesitate()
    :partner => scene.let_partner_move()
  }
}

pub fn History.to_text(self) -> Text {
  json.encode(Kept { deal: @deal, rules: @rules, steps: @steps, fingerprint: @scene.fingerprint() })
}

// Returns none if the scene can't be brought back exactly.
pub fn from_text(text: Str) -> History? {
  // Whatever the text says, it can only give a scene that could have been played from its deal.
  claim if result is some(history) { is_complete(history) }

  kept = try json.try_decode<Kept>(text)
  history = try retraced(kept.deal, kept.rules, kept.steps)
  if history.scene.fingerprint() == kept.fingerprint { history } else { none }
}

fn retraced(deal: Int, rules: Rules, steps: [Step]) -> History? {
  claim match result {
    some(history) => is_complete(history)
      and history.deal == deal
      and history.rules == rules
      and history.steps == steps
    none => scene_after(deal, rules, steps) is none
  }

  var history = History(deal, rules: rules)
  for at, step in steps {
    invariant is_complete(history) and history.steps == steps[..at]

    if not history.add(step) {
      proof stays_refused(deal, rules, steps, at + 1)
      return none
    }
  }

  history
}

// Nothing has happened to the scene that the steps leave out.
spec fn is_complete(history: History) -> Bool {
  identical(scene_after(history.deal, history.rules, history.steps), some(history.scene))
}

// The scene that these steps lead to, or none if it doesn't allow one of them.
spec fn scene_after(deal: Int, rules: Rules, steps: [Step]) -> Scene? {
  if steps.last() is some(last) {
    before = try scene_after(deal, rules, steps[..steps.size - 1])
    if next_scene(before, last) returns some(after) { return after }
  } else if Scene.new(deal, rules: rules) returns dealt {
    return dealt
  }

  none
}

// A claim can't call a function that edits its argument, so it calls this.
fn next_scene(take scene: Scene, step: Step) -> Scene? {
  if take_step(edit scene, step) { scene } else { none }
}

proof fn stays_refused(deal: Int, rules: Rules, steps: [Step], count: Size) {
  require count <= steps.size and scene_after(deal, rules, steps[..count]) is none
  claim scene_after(deal, rules, steps) is none

  if count < steps.size { stays_refused(deal, rules, steps[..steps.size - 1], count) }
}

// What's kept always comes back, and is the same in every part: the board, the racks, the undrawn
// tiles, the player's hope, the requests and the record.
pub proof fn reloading_changes_nothing(history: History) {
  require is_complete(history)
  claim if history.to_text() returns text {
    if from_text(text) returns brought_back { identical(brought_back, some(history)) }
  }
}
