// The sentences that describe the play.
import ./board { Board, Ending, Move }
import ./hints
import ./rack
import ./record { Play, Turn }
import ./review { Attempt }
import ./scene { Scene }
import ./seat { Seat }
import ./words { Gesture }

pub fn describe_move(mover: Seat, move: Move) -> Text {
  match move {
    :add(letter) => "{mover.title} played {rack.name(letter)}"
    :blank(letter) => "{mover.title} played a blank as {rack.name(letter)}"
    :hesitate => "{mover.title} hesitated"
  }
}

pub fn describe_ending(ending: Ending) -> Text {
  match ending {
    :finished(word) => "{word}! {story_line(ending)}"
    :dropped(letters) => "All three hesitated at {letters}, and the strings go slack."
  }
}

fn deed_for(word: Str) -> Text {
  (words.gesture_of(word) else panic("a finished word is listed")).deed
}

fn opener_name(attempt: Attempt) -> Text {
  if attempt.opener == :you { "you" } else { attempt.opener.title }
}

pub fn story_line(ending: Ending) -> Text {
  match ending {
    :finished(word) => "The puppet {deed_for(word)}."
    :dropped(_) => "The strings go slack."
  }
}

pub fn describe_meaning(attempt: Attempt, revealed: [Turn]) -> Text {
  if attempt.is_as_meant {
    "Just as {opener_name(attempt)} meant."
  } else {
    meant =
      record.first_meant(revealed[..=attempt.last_turn]) else panic("a first letter has a hope")
    "{attempt.opener.title} meant {meant}."
  }
}

pub fn summary(attempts: [Attempt]) -> Text {
  finished = attempts.count(attempt => attempt.ending is :finished(_))
  as_meant = attempts.count(attempt => attempt.is_as_meant)
  "{review.applause(attempts)} applause. You finished {finished} of {attempts.size} words, {as_meant} of them as first meant."
}

pub fn describe_applause(attempt: Attempt) -> Text {
  earned = "{attempt.applause_for_word()} applause"
  opener = opener_name(attempt)
  if attempt.ending is :dropped(_) {
    "The word is lost, but the racks are filled again."
  } else if attempt.is_repeat {
    "The audience has seen that word already: {earned}."
  } else if attempt.is_as_meant {
    "That's just what {opener} meant, so it counts double: {earned}."
  } else {
    "It isn't what {opener} first meant, but it earns {earned}."
  }
}

pub fn describe_request_met(gesture: Gesture) -> Text {
  "Request met for the {gesture.noun()}: +{review.request_bonus} and a blank."
}

// An encore is announced when it's earned, and again from the end of the seventh word.
pub fn encore_notice(scene: Scene, just_ended: Attempt?) -> Text? {
  is_just_earned = just_ended?.request_met is not none and scene.standing.has_earned_encore()
  if scene.is_at_encore() and just_ended is none {
    "This eighth word is the encore."
  } else if scene.is_at_encore() or is_just_earned {
    "All three requests are met, so the audience calls for an encore: an eighth word!"
  } else {
    none
  }
}

pub fn headline(scene: Scene) -> Text {
  now = if scene.is_your_turn() { "Your turn." } else { "{scene.board.mover.title} is thinking…" }
  if scene.plays().last() is some(play) and play.ending is none {
    "{describe_move(play.mover, play.move)}. {now}"
  } else {
    now
  }
}

pub fn advice(scene: Scene, lifted: rack.Letter?) -> Text {
  board = scene.board
  if lifted is some(letter) {
    "Which word do you mean by {rack.name(letter)}? Your partners will see only the letter."
  } else if scene.correctable_opening() is some(word) {
    "You've opened for {word}. You can correct it."
  } else if not scene.is_your_turn() {
    "Watch what they choose. It's all that they can tell you."
  } else if scene.letter_for_blank() is some(letter) {
    "Your hope needs {rack.name(letter)}, which isn't on your rack. You can play a blank in its place."
  } else if scene.has_to_hesitate() {
    "None of your letters can follow {board.spelled}, so you have to hesitate."
  } else if words.is_stuck(scene.your_rack(), board.spelled) {
    "None of your letters can follow {board.spelled}. Pick a word to play a blank for, or hesitate."
  } else if board.spelled.is_empty() {
    "Pick the word that you mean. Your partners will see only its first letter."
  } else if review.latest_letters(scene.plays()) is [first, ..] and first.seat != :you {
    "Pick a word. It counts double if it's the one that {first.seat.title} meant."
  } else {
    "Pick a word to add its next letter to {board.spelled}."
  }
}

pub fn describe_intention(turn: Turn) -> Text {
  move = describe_move(turn.mover, turn.move)
  if turn.hopes.of(turn.mover) is some(word) { "{move}, hoping for {word}." } else { "{move}." }
}

// What the other two were hoping for during a turn.
pub fn describe_company(turn: Turn) -> Text {
  hope = turn.hopes.of(turn.mover)
  if hope is not none and Seat.all.all(seat => turn.hopes.of(seat) == hope) {
    return "All three were of one mind."
  }

  Seat.all
    .filter(seat => seat != turn.mover)
    .map(seat => match turn.hopes.of(seat) {
      some(word) if word == hope => "{seat.title} hoped for {word} too."
      some(word) => "{seat.title} hoped for {word}."
      none => "{seat.title} had no word in mind."
    })
    .join(" ")
}

// What a partner's latest move gave away.
pub fn clue(seat: Seat, plays: [Play], board: Board) -> Text {
  play = plays.last_where(play => play.mover == seat) else return "Hasn't moved yet."
  match play.move {
    :hesitate =>
      "Hesitated at {play.spelled}, so had no {either(words.followers(play.spelled).letters())}."
    :add(letter) | :blank(letter) => match hints.likely_meaning(seat, board) {
      some(word) => "Played {rack.name(letter)}, perhaps hoping for {word}."
      none => "Played {rack.name(letter)}."
    }
  }
}

fn either(letters: [rack.Letter]) -> Text {
  names = letters.map(rack.name)
  if names.size < 2 { return names.join("") }
  "{names[..names.size - 1].join(", ")} or {names[names.size - 1]}"
}

expect either("E".bytes) == "E"
  and either("AE".bytes) == "A or E"
  and either("AEO".bytes) == "A, E or O"
