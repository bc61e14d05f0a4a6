// What the audience has asked of the player, and the blanks that it has given them. None of it is
// on the board, so no partner knows it.
import json { Json }
import ./board { Ending, Move }
import ./words { Gesture }

// A scene that a browser kept before there were requests is played out under the original rules.
pub type Rules = original | with_requests
pub Rules is Json

// Every set of three gestures, in dictionary order.
const all_sets: List<List<Gesture>> = sets_of_three()

fn sets_of_three() -> List<List<Gesture>> {
  var sets = List<List<Gesture>>()
  for at, first in Gesture.all {
    for next, second in Gesture.all[at + 1..] {
      for third in Gesture.all[at + next + 2..] { sets.push([first, second, third]) }
    }
  }

  sets
}

// Where the player stands with the audience.
pub type Standing {
  pub readonly asked: List<Gesture> = [],
  pub readonly met: List<Gesture> = [],
  pub readonly blanks: Int = 0,
}

pub fn Standing.new(deal: Int, rules: Rules) -> Standing {
  claim result.met.is_empty()
  claim match rules {
    :original => result.asked.is_empty() and result.blanks == 0
    :with_requests =>
      result.blanks == 1 and result.asked is [a, b, c] and a != b and b != c and a != c
  }

  match rules {
    :original => Standing {}
    :with_requests => Standing { asked: all_sets[deal.floor_mod(all_sets.size)], blanks: 1 }
  }
}

pub fn Standing.is_open(self, gesture: Gesture) -> Bool {
  @asked.has(gesture) and not @met.has(gesture)
}

pub fn Standing.has_earned_encore(self) -> Bool {
  not @asked.is_empty() and @asked.all(gesture => @met.has(gesture))
}

// The open request that `word` would meet.
pub fn Standing.request_for(self, word: Str) -> Gesture? {
  claim every gesture: Gesture {
    (result == gesture)
      == (words.gesture_of(word) == gesture and @asked.has(gesture) and not @met.has(gesture))
  }

  gesture = try words.gesture_of(word)
  if @is_open(gesture) { gesture } else { none }
}

// The request that's met by a turn with this ending.
pub fn Standing.met_by(self, ending: Ending?) -> Gesture? {
  some(:finished(word)) = ending else return none
  @request_for(word)
}

// A blank that's played is gone. A request that's met stays met, and gives one blank.
pub spec fn has_settled(after: Standing, before: Standing, move: Move, ending: Ending?) -> Bool {
  met = before.met_by(ending)
  after.asked == before.asked
    and after.met == (if met is some(gesture) { before.met + [gesture] } else { before.met })
    and after.blanks == before.blanks - Int(move is :blank(_)) + Int(met is not none)
}

pub fn Standing.after(take self, move: Move, ending: Ending?) -> Standing {
  claim has_settled(result, old self, move, ending)

  var next = self
  if move is :blank(_) { next.blanks -= 1 }
  if next.met_by(ending) is some(gesture) {
    next.met.push(gesture)
    next.blanks += 1
  }

  next
}
