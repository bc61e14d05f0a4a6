// A scene together with the steps that led to it, which are what the browser keeps. A scene is
// brought back by taking those steps again, so it's bound by every rule of one that never left.
import json { Json }
import ./scene { Scene }

pub type Step = pick(Text) | play | hesitate | partner
Step is Json

pub type History { pub readonly deal: Int, pub readonly scene: Scene, steps: List<Step> = [] }

// The fingerprint shows whether the steps still lead to the scene that they did at the time.
data Kept { deal: Int, steps: List<Step>, fingerprint: Text }
Kept is Json { is_saved = true }

pub fn History.new(deal: Int) -> History { History { deal, scene: Scene(deal) } }

// Returns false, and changes nothing, if the scene doesn't allow the step.
pub fn History.add(edit self, step: Step) -> Bool {
  if not take_step(edit @scene, step) { return false }
  @steps.push(step)
  true
}

fn take_step(edit scene: Scene, step: Step) -> Bool {
  match step {
    :pick(word) => {
      scene.hope_for(word)
      scene.wish == word
    }
    :play => scene.play_your_letter()
    :hesitate => scene.hesitate()
    :partner => scene.let_partner_move()
  }
}

pub fn History.to_text(self) -> Text {
  json.encode(Kept { deal: @deal, steps: @steps, fingerprint: @scene.fingerprint() })
}

// Returns none if the scene can't be brought back exactly.
pub fn from_text(text: Str) -> History? {
  kept = try json.try_decode<Kept>(text)
  var history = History(kept.deal)
  for step in kept.steps {
    if not history.add(step) { return none }
  }

  if history.scene.fingerprint() == kept.fingerprint { history } else { none }
}
