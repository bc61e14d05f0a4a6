// What the public play has revealed about one hidden rack.
//
// There are only 12,870 racks of eight letters out of sixteen, so a hunch keeps every one that's
// still possible, with its odds. After a move, it asks of each rack whether a partner who held that
// would have made the same move.
import ./board { Move }
import ./partner
import ./prospect { Prospect }
import ./rack { Letter, Rack }
import ./words

// The player doesn't have to choose as a partner would, so a rack that disagrees with the player's
// move only has its odds multiplied by this.
const benefit_of_doubt = 0.2

pub type Hunch {
  odds: Map<Rack, F64>,
  // The chance that each word was the one that was meant by the latest letter.
  meanings: Map<Text, F64>,
  // These three sum up `odds`, which is too large to go through for each question.
  chances: [F64; 256],
  held_by_any: Rack,
  held_by_all: Rack,
}
  claim every own, _ in @odds { own.is_within(@held_by_any) and @held_by_all.is_within(own) }

// The hunch about a rack that has yet to be dealt.
pub fn Hunch.new() -> Hunch {
  claim result.allows(Rack())

  var odds = Map<Rack, F64>()
  odds[Rack()] = 1.0
  summed_up(odds, Map())
}

pub fn Hunch.allows(self, own: Rack) -> Bool { @odds.has(own) }

pub fn Hunch.chance_of(self, letter: Letter) -> F64 { @chances[letter] }

pub fn Hunch.rules_out(self, letter: Letter) -> Bool { not @held_by_any.has(letter) }

pub fn Hunch.is_sure_of(self, letter: Letter) -> Bool { @held_by_all.has(letter) }

// The chance as the page shows it, where rounding never turns a doubt into a certainty.
pub fn Hunch.percent(self, letter: Letter) -> Int {
  claim (result == 0) == @rules_out(letter)
  claim if result == 100 { @is_sure_of(letter) }

  if @rules_out(letter) { return 0 }
  if @is_sure_of(letter) { return 100 }
  (@chance_of(letter) * 100.0).round().to_int_clamped(1, 99)
}

pub fn Hunch.chance_meant(self, word: Str) -> F64 { @meanings.get(word) else 0.0 }

// For each word, the odds that would be put on it if its next letter were played.
pub fn Hunch.readings(self, prospects: [Prospect]) -> Map<Text, F64> {
  var readings = aims(@odds, prospects)
  for letter in rack.alphabet {
    if prospects.any(prospect => prospect.next == letter and readings.has(prospect.word)) {
      continue
    }

    for word, weight in @aims_with(letter, prospects) { readings[word] = weight }
  }

  readings
}

// For each word, the odds of the racks that would play toward it, if they also held `extra`. A rack
// that would hesitate has a hope too, but no letter could be a sign of that.
fn aims(odds: Map<Rack, F64>, prospects: [Prospect], extra: Rack = Rack()) -> Map<Text, F64> {
  var found = Map<Text, F64>()
  for own, weight in odds {
    decision = partner.decide(own.union(extra), prospects)
    if decision.move != :hesitate and decision.hope is some(word) {
      found.get_or_insert(word, 0.0) += weight
    }
  }

  found
}

// The player may choose a letter that no partner would, whatever it held. That's taken to mean what
// a partner would mean by it, if it had no other.
fn Hunch.aims_with(self, letter: Letter, prospects: [Prospect]) -> Map<Text, F64> {
  aims(@odds, prospects.filter(prospect => prospect.next == letter))
}

// A blank is taken to mean what a partner would mean by that letter, if it drew it and could play
// no other. `odds` has the racks that lack it.
fn aims_by_blank(letter: Letter, odds: Map<Rack, F64>, prospects: [Prospect]) -> Map<Text, F64> {
  aims(odds, prospects.filter(prospect => prospect.next == letter), extra: Rack().plus(letter))
}

pub spec fn could_make(own: Rack, move: Move, prospects: [Prospect], is_player: Bool) -> Bool {
  move.is_possible_with(own) and (is_player or partner.decide(own, prospects).move == move)
}

// What's known once the rack's owner has made `move`, with these prospects to choose from.
pub fn Hunch.after_move(self, move: Move, prospects: [Prospect], is_player: Bool) -> Hunch {
  claim every own, _ in @odds {
    if could_make(own, move, prospects, is_player) { result.allows(move.leaves(own)) }
  }

  claim if move is :add(letter) | :blank(letter) { result.rules_out(letter) }
  claim if move == :hesitate and not is_player {
    every prospect in prospects { result.rules_out(prospect.next) }
  }

  var odds = Map<Rack, F64>(), meanings = Map<Text, F64>()
  for own, weight in @odds {
    invariant every done, _ in @odds {
      if not _rest.has(done) and could_make(done, move, prospects, is_player) {
        odds.has(move.leaves(done))
      }
    }

    invariant if move is :add(letter) | :blank(letter) {
      every left, _ in odds { not left.has(letter) }
    }

    invariant if move == :hesitate and not is_player {
      every left, _ in odds {
        every prospect in prospects { not left.has(prospect.next) }
      }
    }

    if not move.is_possible_with(own) { continue }
    decision = partner.decide(own, prospects)
    if decision.move == move {
      odds[move.leaves(own)] = weight
      if decision.hope is some(word) { meanings.get_or_insert(word, 0.0) += weight }
    } else if is_player {
      odds[move.leaves(own)] = weight * benefit_of_doubt
    }
  }

  if meanings.is_empty() and move is :add(letter) { meanings = @aims_with(letter, prospects) }
  if move is :blank(letter) { meanings = aims_by_blank(letter, odds, prospects) }
  summed_up(odds, if move == :hesitate { @meanings } else { as_shares(meanings) })
}

// What's known at the start of a word, once the rack's owner has drawn this many tiles, unseen.
pub fn Hunch.at_new_word(take self, count: Size) -> Hunch {
  claim allows_draws(result, self, count)

  proof allows_no_draws(self)
  var hunch = self
  for done in 0..count {
    // The hunch allows every rack that the draws so far could have made.
    invariant allows_draws(hunch, old self, done)

    next = hunch.after_draw()
    proof allows_next_draw(next, hunch, old self, done)
    hunch = next
  }

  hunch.meanings = Map()
  hunch
}

// No rack is lost sight of, whichever tiles it draws.
pub spec fn allows_draws(after: Hunch, before: Hunch, count: Int) -> Bool {
  every own: Rack {
    every later: Rack {
      if before.allows(own) and later.could_follow(own, count) { after.allows(later) }
    }
  }
}

proof fn allows_no_draws(hunch: Hunch) { claim allows_draws(hunch, hunch, 0) }

proof fn allows_next_draw(next: Hunch, hunch: Hunch, first: Hunch, done: Int) {
  require done >= 0 and allows_draws(hunch, first, done)
  require every own, _ in hunch.odds {
    every letter in own.missing() { next.allows(own.plus(letter)) }
  }

  claim allows_draws(next, first, done + 1)

  prove every own: Rack {
    every later: Rack {
      if first.allows(own) and later.could_follow(own, done + 1) { next.allows(later) }
    }
  } by {
    rack.has_last_draw(later, own, done)
  }
}

fn Hunch.after_draw(self) -> Hunch {
  claim every own, _ in @odds {
    every letter in own.missing() { result.allows(own.plus(letter)) }
  }

  var odds = Map<Rack, F64>()
  for own, weight in @odds {
    invariant every done, _ in @odds {
      _rest.has(done) or every letter in done.missing() { odds.has(done.plus(letter)) }
    }

    share_among_draws(edit odds, own, weight)
  }

  summed_up(odds, Map())
}

// Shares a rack's odds among the racks that it could become with one more tile.
fn share_among_draws(edit odds: Map<Rack, F64>, own: Rack, weight: F64) {
  claim every other, _ in old odds { odds.has(other) }
  claim every letter in own.missing() { odds.has(own.plus(letter)) }

  choices = own.missing()
  total = choices.sum(words.frequency)
  for letter in choices {
    odds.get_or_insert(own.plus(letter), 0.0) += weight * words.frequency(letter) / total
  }
}

fn summed_up(take odds: Map<Rack, F64>, take meanings: Map<Text, F64>) -> Hunch {
  claim every own, _ in odds { result.allows(own) }
  claim every letter: Letter {
    result.rules_out(letter) == every own, _ in odds { not own.has(letter) }
  }

  total = odds.values().sum()
  var chances = [0.0; 256], held_by_any = Rack(), held_by_all = rack.every_letter
  for own, weight in odds {
    invariant every letter: Letter {
      if held_by_any.has(letter) {
        any other, _ in odds { other.has(letter) }
      }
    }

    held_by_any = held_by_any.union(own)
    held_by_all = held_by_all.shared_with(own)
    for letter in rack.alphabet {
      if own.has(letter) { chances[letter] += weight / total }
    }
  }

  Hunch { odds, meanings, chances, held_by_any, held_by_all }
}

fn as_shares(weights: Map<Text, F64>) -> Map<Text, F64> {
  total = weights.values().sum()
  var shares = Map<Text, F64>()
  for word, weight in weights { shares[word] = weight / total }
  shares
}
