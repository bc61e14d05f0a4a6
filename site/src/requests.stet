// What the audience has asked of the player, and the blanks that it has given them. None of it is
// on the board, so no partner knows it.
import json { Json }
import ./board { Ending, Move }
import ./words { Gesture }

// A scene that a browser kept before there were requests is played out under the original rules.
pub type Rules = original | with_requests
pub Rules is Json

// Every set of three gestures, in dictionary order.
const all_sets: List<List<Gesture>> = sets_of_three()

fn sets_of_three() -> List<List<Gesture>> {
  var sets = List<List<Gesture>>()
  for at, first in Gesture.all {
    for next, second in Gesture.all[at + 1..] {
      for third in Gesture.all[at + next + 2..] { sets.push([first, second, third]) }
    }
  }

  sets
}

// Where the player stands with the audience.
pub type Standing {
  pub readonly asked: List<Gesture> = [],
  pub readonly met: List<Gesture> = [],
  pub readonly blanks: Int = 0,
}

pub fn Standing.new(deal: Int, rules: Rules) -> Standing {
  match rules {
    :original => Standing {}
    :with_requests => Standing { asked: all_sets[deal.floor_mod(all_sets.size)], blanks: 1 }
  }
}

pub fn Standing.is_open(self, gesture: Gesture) -> Bool {
  @asked.has(gesture) and not @met.has(gesture)
}

pub fn Standing.has_earned_encore(self) -> Bool {
  not @asked.is_empty() and @asked.all(gesture => @met.has(gesture))
}

// The open request that `word` would meet.
pub fn Standing.request_for(self, word: Str) -> Gesture? {
  gesture = try words.gesture_of(word)
  if @is_open(gesture) { gesture } else { none }
}

// The request that's met by a turn with this ending.
pub fn Standing.met_by(self, ending: Ending?) -> Gesture? {
  some(:finished(word)) = ending else return none
  @request_for(word)
}

pub fn Standing.after(take self, move: Move, ending: Ending?) -> Standing {
  var next = self
  if move is :blank(_) { next.blanks -= 1 }
  if next.met_by(ending) is some(gesture) {
    next.met.push(gesture)
    next.blanks += 1
  }

  next
}
