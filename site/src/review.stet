// What a scene's public play adds up to: its words, their applause, and the critic's verdict.
import ./board { Ending }
import ./rack { Letter }
import ./record { Play }
import ./requests { Rules }
import ./seat { Seat }
import ./words { Gesture }

pub const request_bonus = 10

// One attempt at a word, which took the turns from `first_turn` to `last_turn`.
pub data Attempt {
  ending: Ending,
  opener: Seat,
  // Whether the word that came out is the one that its first letter was played for.
  is_as_meant: Bool,
  is_repeat: Bool,
  request_met: Gesture?,
  first_turn: Size,
  last_turn: Size,
}

pub fn Attempt.applause(self) -> Int {
  // Only a request adds to what the word itself earns, and never more than ten.
  claim result - @applause_for_word() == if @request_met is none { 0 } else { 10 }

  @applause_for_word() + if @request_met is none { 0 } else { request_bonus }
}

pub fn Attempt.applause_for_word(self) -> Int {
  :finished(word) = @ending else return 0
  if @is_repeat { 1 } else if @is_as_meant { 2 * word.size } else { word.size }
}

pub fn Attempt.label(self) -> Text {
  match @ending {
    :finished(word) => word
    :dropped(letters) => "{letters}…"
  }
}

// What a turn earns. Finishing a word earns one for each letter, and double if it's the word that
// was first meant, but only one if the scene has had it already. Meeting a request earns ten
// more, which is never doubled.
spec fn earned_at(at: Int, plays: [Play]) -> Int {
  require 0 <= at < plays.size

  ending = plays[at].ending else return 0
  bonus = if plays[at].request_met is none { 0 } else { 10 }
  :finished(word) = ending else return bonus
  if any earlier in 0..at { plays[earlier].ending == plays[at].ending } { return 1 + bonus }
  bonus + if plays[at].is_as_meant { 2 * word.size } else { word.size }
}

spec fn earned_before(end: Int, plays: [Play]) -> Int {
  require 0 <= end <= plays.size

  if end == 0 { 0 } else { earned_before(end - 1, plays) + earned_at(end - 1, plays) }
}

// An attempt runs to the first ending that it comes to, and earns what that turn does.
spec fn is_true_of(attempt: Attempt, plays: [Play]) -> Bool {
  attempt.first_turn <= attempt.last_turn < plays.size
    and plays[attempt.last_turn].ending == attempt.ending
    and plays[attempt.last_turn].is_as_meant == attempt.is_as_meant
    and plays[attempt.last_turn].request_met == attempt.request_met
    and attempt.applause() == earned_at(attempt.last_turn, plays)
    and every at in attempt.first_turn..attempt.last_turn { plays[at].ending is none }
}

spec fn turn_after(attempts: [Attempt]) -> Int {
  if attempts.last() is some(attempt) { attempt.last_turn + 1 } else { 0 }
}

// The attempts that have ended so far.
pub fn attempts(plays: [Play]) -> List<Attempt> {
  claim every attempt in result { is_true_of(attempt, plays) }

  // No word is left out or counted twice.
  claim every number, attempt in result { attempt.first_turn == turn_after(result[..number]) }
  claim every at in turn_after(result)..plays.size { plays[at].ending is none }
  claim if applause(result) returns total { total == earned_before(plays.size, plays) }

  var found = List<Attempt>(), first_turn: Size = 0
  for last_turn, play in plays {
    invariant first_turn == turn_after(found) and first_turn <= last_turn
    invariant every attempt in found {
      is_true_of(attempt, plays) and attempt.last_turn < first_turn
    }

    invariant every at in first_turn..last_turn { plays[at].ending is none }
    invariant every at in 0..last_turn {
      if plays[at].ending is some(earlier) { found.any(attempt => attempt.ending == earlier) }
    }

    invariant found.sum(attempt => attempt.applause()) == earned_before(last_turn, plays)

    ending = play.ending else continue

    // The player may hesitate before any letter is down, and then the next hand opens.
    opening =
      plays[first_turn..=last_turn].first_where(earlier => earlier.move != :hesitate) else play
    found.push(Attempt {
      ending,
      opener: opening.mover,
      is_as_meant: play.is_as_meant,
      is_repeat: ending is :finished(_) and found.any(earlier => earlier.ending == ending),
      request_met: play.request_met,
      first_turn,
      last_turn,
    })

    first_turn = last_turn + 1
  }

  found
}

// The gestures that these plays have earned, each of them once.
pub fn gestures(plays: [Play]) -> List<Gesture> {
  Gesture.all.filter(gesture => {
    plays.any(play => play.ending is some(:finished(word)) and gesture.words().has(word))
  })
}

pub data Placed { letter: Letter, seat: Seat, is_blank: Bool }

// The letters of the word that the last of these plays belongs to, and who played each.
pub fn latest_letters(plays: [Play]) -> List<Placed> {
  var placed = List<Placed>()
  for play in plays {
    if play.spelled.is_empty() { placed.clear() }
    if play.move.letter() is some(letter) {
      placed.push(Placed { letter, seat: play.mover, is_blank: play.move is :blank(_) })
    }
  }

  placed
}

pub fn spelling(placed: [Placed]) -> Text { placed.map(tile => rack.name(tile.letter)).join("") }

pub fn applause(attempts: [Attempt]) -> Int { attempts.sum(attempt => attempt.applause()) }

pub table verdict(rules: Rules, applause: Int) -> Str {
  :with_requests | 0..=34  => "A tangle of strings"
  :with_requests | 35..=49 => "A polite ripple"
  :with_requests | 50..=64 => "Warm applause"
  :with_requests | 65..=79 => "A standing ovation"
  :original      | 0..=24  => "A tangle of strings"
  :original      | 25..=37 => "A polite ripple"
  :original      | 38..=49 => "Warm applause"
  :original      | 50..=61 => "A standing ovation"
  _              | _       => "Three hands, one mind"
}
