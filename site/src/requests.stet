// What the audience has asked of the player. None of it is on the board, so no partner knows it.
import json { Json }
import ./words { Gesture }

// A scene that a browser kept before there were requests is played out under the original rules.
pub type Rules = original | with_requests
pub Rules is Json

// Every set of three gestures, in dictionary order.
const all_sets: List<List<Gesture>> = sets_of_three()

fn sets_of_three() -> List<List<Gesture>> {
  var sets = List<List<Gesture>>()
  for at, first in Gesture.all {
    for next, second in Gesture.all[at + 1..] {
      for third in Gesture.all[at + next + 2..] { sets.push([first, second, third]) }
    }
  }

  sets
}

// Where the player stands with the audience.
pub type Standing { pub readonly asked: List<Gesture> = [] }

pub fn Standing.new(deal: Int, rules: Rules) -> Standing {
  match rules {
    :original => Standing {}
    :with_requests => Standing { asked: all_sets[deal.floor_mod(all_sets.size)] }
  }
}
