// A whole scene: the public board, the three hidden racks, and the record of every turn.
import random
import ./board { Board, Ending, Move }
import ./draws
import ./fingerprint
import ./hints
import ./partner
import ./rack { Letter, Rack }
import ./record { Play, Turn }
import ./requests { Rules, Standing }
import ./seat { BySeat, Seat }
import ./words { Gesture }

pub const words_before_encore = 7

// A letter continues the listed word that the mover hoped for. It comes from their own rack, unless
// the player lacks it and spends a blank on a word that has begun. A partner hesitates only when
// it's stuck, though the player is free to.
spec fn is_fair(turn: Turn) -> Bool {
  own = turn.racks.of(turn.mover)
  match turn.move {
    :add(letter) => own.has(letter) and continues_hope(turn, letter)
    :blank(letter) => turn.mover == :you
      and turn.standing.blanks > 0
      and turn.spelled != ""
      and not own.has(letter)
      and continues_hope(turn, letter)
    :hesitate => turn.mover == :you or words.is_stuck(own, turn.spelled)
  }
}

spec fn continues_hope(turn: Turn, letter: Letter) -> Bool {
  any word in words.listed {
    turn.hopes.of(turn.mover) == word and words.next_letter(word, turn.spelled) == letter
  }
}

// Each hope was a listed word that was within reach at the time. Only the player can be without
// one.
spec fn has_real_hopes(turn: Turn) -> Bool {
  every seat: Seat {
    if turn.hopes.of(seat) is some(word) {
      words.is_within_reach(word, turn.spelled)
    } else {
      seat == :you
    }
  }
}

spec fn performs(ending: Ending, gesture: Gesture) -> Bool {
  ending is :finished(word) and words.gesture_of(word) == gesture
}

// The latest move is the player's, and it put a word's first letter down.
spec fn awaits_answer(turns: [Turn]) -> Bool {
  turns.last() is some(turn) and turn.mover == :you and turn.spelled == "" and turn.move is :add(_)
}

// Every request was met by one of the first seven words.
spec fn deserves_encore(scene: Scene) -> Bool {
  not scene.standing.asked.is_empty() and every gesture in scene.standing.asked {
    any at, ending in scene.board.endings { at < 7 and performs(ending, gesture) }
  }
}

// The rule that `Scene.length` has to keep. It goes by the words themselves, and not the standing.
spec fn words_due(scene: Scene) -> Int {
  if deserves_encore(scene) { 8 } else { 7 }
}

pub type Scene {
  pub readonly board: Board,
  // The word that the player has in mind. It's forgotten once it's out of reach.
  pub readonly wish: Text? = none,
  pub readonly standing: Standing,
  // The word that the player has put in place of the one that they've just opened for. It goes into
  // the record with Ines's answer.
  correction: Text? = none,
  turns: List<Turn> = [],
  racks: BySeat<Rack>,
  bag: random.Rng,
}
  claim every turn in @turns { is_fair(turn) and has_real_hopes(turn) }
  // The word so far can always be finished, and there are never more than seven but for an encore.
  claim any word in words.listed { words.is_within_reach(word, @board.spelled) }
  claim @board.endings.size <= words_due(self)
  // Each word begins with eight tiles on every rack, and a rack is short by just those it has
  // played.
  claim every seat: Seat {
    if @board.spelled.is_empty() { @racks.of(seat).letters().size == 8 }
  }
  claim every seat: Seat {
    @racks.of(seat).size() + @board.played.of(seat) == rack.full_size
  }
  claim every seat: Seat { @racks.of(seat).is_within(rack.every_letter) }
  // No hunch ever loses sight of the true rack.
  claim every seat: Seat { @board.hunches.of(seat).allows(@racks.of(seat)) }
  claim if @wish is some(word) { words.is_within_reach(word, @board.spelled) }
  // Only the player's opening letter is ever corrected, to a word that begins with it, and only
  // before it's answered.
  claim if @correction is some(word) {
    awaits_answer(@turns) and words.is_within_reach(word, @board.spelled)
  }
  claim every at, turn in @turns {
    if turn.correction is some(word) {
      awaits_answer(@turns[..at]) and words.is_within_reach(word, turn.spelled)
    }
  }
  claim if awaits_answer(@turns) { @board.mover == :ines and @board.spelled != "" }
  // Ines's answer settles which word can earn the double, as the one that the page was showing.
  // From then until the next word, nothing changes it, and nor does anything in a partner's word.
  claim every method {
    if old @correctable_opening() is some(word) and @turns.size > (old @turns).size {
      record.first_meant(@turns) == word and @correctable_opening() is none
    }
  }
  claim every method {
    if (old @board).spelled != "" and old @correctable_opening() is none {
      record.first_meant(@turns) == record.first_meant(old @turns)
        and @correctable_opening() is none
    }
  }
  // A request is met once a word with its gesture has been finished, whoever played it, and just
  // one turn is paid for that.
  claim every gesture: Gesture {
    @standing.met.has(gesture)
      == (@standing.asked.has(gesture) and @board.endings.any(ending => performs(ending, gesture)))
  }
  claim every gesture: Gesture {
    @turns.count(turn => turn.standing.met_by(turn.ending) == gesture)
      == Int(@standing.met.has(gesture))
  }
  // Every blank that was given has been played or is still in hand, and no other was played.
  claim @standing.blanks >= 0
  claim @standing.blanks + @turns.count(turn => turn.move is :blank(_))
    == Int(not @standing.asked.is_empty())
      + @turns.count(turn => turn.standing.met_by(turn.ending) is not none)
  // Nothing is asked for later.
  claim every method { @standing.asked == (old @standing).asked }
  // A turn that has been recorded is never revised or removed.
  claim every method {
    @turns.size >= (old @turns).size and @turns[..(old @turns).size] == old @turns
  }
  // The board holds nothing private. Every deal begins with the same one, and only a move changes
  // it, in a way that depends on nothing else.
  claim every method {
    match @turns[(old @turns).size..] {
      [] => identical(@board, old @board)
      [turn] => identical(@board, (old @board).after(turn.move))
      else => false
    }
  }
  // Any method, even one that's added later, either makes one legal move or changes only the wish
  // and the correction.
  claim every method {
    if @turns[(old @turns).size..] is [turn] {
      (old self).allows(turn.move) and has_made(self, old self, turn.move)
    } else {
      identical(self, Scene { ..old self, wish: @wish, correction: @correction })
    }
  }

// The same deal always begins with the same racks.
pub fn Scene.new(deal: Int, rules: Rules = :with_requests) -> Scene {
  claim identical(result.board, Board())
  claim result.turns.is_empty() and result.wish is none
  claim result.standing == Standing(deal, rules)

  var bag = random.new(deal)
  racks = draws.refilled_racks(BySeat { you: Rack(), ines: Rack(), otto: Rack() }, edit bag)
  Scene { board: Board(), standing: Standing(deal, rules), racks, bag }
}

// The partners' racks and hopes are private to this file. These five functions are all that the
// page can learn of the racks and the record.
pub fn Scene.your_rack(self) -> Rack { @racks.you }

pub fn Scene.plays(self) -> List<Play> {
  claim record.is_public_part(result, @turns)

  record.in_public(@turns)
}

// The whole record, for the replay. It's empty until the scene is over.
pub fn Scene.revealed(self) -> List<Turn> {
  claim if @board.endings.size < words_due(self) { result.is_empty() } else { result == @turns }

  if @is_over() { @turns } else { [] }
}

// The word that the player's opening letter counts as played for, until Ines answers it.
pub fn Scene.correctable_opening(self) -> Text? {
  claim (result is not none) == awaits_answer(@turns)
  claim if result is some(word) and @correction is none {
    @turns.last() is some(turn) and turn.hopes.you == word
  }

  played_for = try unanswered_opening(@turns)
  @correction else played_for
}

// This is only for telling whether a scene has come back as it was, and is never shown.
pub fn Scene.fingerprint(self) -> Text {
  fingerprint.of(@turns, @racks, @wish, @standing.asked, correction: @correction)
}

// How many words the scene has, as things stand.
pub fn Scene.length(self) -> Int { words_before_encore + Int(@standing.has_earned_encore()) }

pub fn Scene.is_over(self) -> Bool {
  claim result == (@board.endings.size == words_due(self))

  @board.endings.size >= @length()
}

// Whether all that's left of the scene is its encore.
pub fn Scene.is_at_encore(self) -> Bool {
  @board.endings.size == words_before_encore and not @is_over()
}

pub fn Scene.is_your_turn(self) -> Bool { not @is_over() and @board.mover == :you }

// The player may change their mind at any time, but only to a word that's within reach.
pub fn Scene.hope_for(edit self, word: Str) {
  claim @wish == if words.is_within_reach(word, @board.spelled) { some(word) } else { old @wish }
  claim identical(self, Scene { ..old self, wish: @wish })

  if words.listed.has(word) and words.next_letter(word, @board.spelled) is not none { @wish = word }
}

// Makes `word` the player's hope, and the one that they opened for, if they can still correct that.
pub fn Scene.correct_opening(edit self, word: Str) -> Bool {
  claim result == (awaits_answer(@turns) and words.is_within_reach(word, @board.spelled))
  claim if result {
    @wish == word and @correctable_opening() == word
  } else {
    identical(self, old self)
  }

  claim identical(self, Scene { ..old self, wish: @wish, correction: @correction })

  played_for = unanswered_opening(@turns) else return false
  @hope_for(word)
  if @wish != word { return false }
  @correction = if word == played_for { none } else { word }
  true
}

// If the latest move is the player's first letter of a word, this is what they hoped for by it.
fn unanswered_opening(turns: [Turn]) -> Text? {
  turn = try turns.last()
  is_opening = turn.mover == :you and turn.spelled.is_empty() and turn.move != :hesitate
  if is_opening { turn.hopes.you } else { none }
}

// Plays the next letter of the word that the player has in mind, if that's allowed.
pub fn Scene.play_your_letter(edit self) -> Bool {
  spec next = if old @wish is some(word) {
    words.next_letter(word, old @board.spelled)
  } else {
    none
  }

  claim result == (old @is_your_turn() and next is some(letter) and old @racks.you.has(letter))
  claim if result {
    next is some(letter) and has_made(self, old self, :add(letter))
  } else {
    identical(self, old self)
  }

  if not @is_your_turn() { return false }
  word = @wish else return false
  letter = words.next_letter(word, @board.spelled) else return false
  if not @racks.you.has(letter) { return false }
  @commit(:add(letter))
  true
}

// The letter that the player could play a blank as just now.
pub fn Scene.letter_for_blank(self) -> Letter? {
  claim every letter: Letter { (result == letter) == @allows(:blank(letter)) }

  if not @is_your_turn() or @standing.blanks <= 0 or @board.spelled.is_empty() { return none }
  letter = try words.next_letter(try @wish, @board.spelled)
  if @racks.you.has(letter) { none } else { letter }
}

pub fn Scene.play_blank(edit self) -> Bool {
  claim result == (old @letter_for_blank() is not none)
  claim if old @letter_for_blank() is some(letter) {
    has_made(self, old self, :blank(letter))
  } else {
    identical(self, old self)
  }

  letter = @letter_for_blank() else return false
  @commit(:blank(letter))
  true
}

pub fn Scene.hesitate(edit self) -> Bool {
  claim result == old @is_your_turn()
  claim if result { has_made(self, old self, :hesitate) } else { identical(self, old self) }

  if not @is_your_turn() { return false }
  @commit(:hesitate)
  true
}

// Has the partner whose turn it is move. Returns false if it isn't a partner's turn.
pub fn Scene.let_partner_move(edit self) -> Bool {
  claim result == (not old @is_over() and old @board.mover != :you)
  claim if result {
    has_made(self, old self, old @partners_decision().move)
  } else {
    identical(self, old self)
  }

  if @is_over() or @board.mover == :you { return false }
  @commit(@partners_decision().move)
  true
}

fn Scene.partners_decision(self) -> partner.Decision {
  partner.take_turn(@racks.of(@board.mover), @board)
}

fn Scene.hope_of(self, seat: Seat) -> Text? {
  if seat == :you {
    @wish
  } else if seat == @board.mover {
    @partners_decision().hope
  } else {
    partner.hope_while_watching(seat, @racks.of(seat), @board)
  }
}

// The record of a move that's about to be made.
fn Scene.turn_for(self, move: Move) -> Turn {
  hopes = BySeat { you: @hope_of(:you), ines: @hope_of(:ines), otto: @hope_of(:otto) }
  Turn {
    mover: @board.mover,
    spelled: @board.spelled,
    move,
    hopes,
    racks: @racks,
    standing: @standing,
    ending: none,
    correction: @correction,
  }
}

// Until the scene is over, the player may hesitate or play toward their wish, and a partner has to
// do as it has decided.
spec fn Scene.allows(self, move: Move) -> Bool {
  if @is_over() { return false }
  if @board.mover != :you { return move == @partners_decision().move }
  is_wished = @wish is some(word) and words.next_letter(word, @board.spelled) == move.letter()
  match move {
    :add(letter) => is_wished and @racks.you.has(letter)
    :blank(letter) =>
      is_wished and not @racks.you.has(letter) and @board.spelled != "" and @standing.blanks > 0
    :hesitate => true
  }
}

fn Scene.commit(edit self, move: Move) {
  proved require @allows(move)
  claim has_made(self, old self, move)

  var turn = @turn_for(move)
  prove is_fair(turn) and has_real_hopes(turn)
  prove every seat: Seat { board.could_have_held(@racks.of(seat), seat, move, @board) }
  @racks.of(turn.mover) = move.leaves(@racks.of(turn.mover))

  // The word can still be finished, as the one that the mover hoped for.
  proof if move.letter() is some(letter) and turn.hopes.of(turn.mover) is some(word) {
    words.stays_within_reach(word, turn.spelled, letter)
  }

  turn.ending = @board.apply(move)
  proof if turn.ending is some(:finished(word)) { words.no_word_is_one_letter(word) }
  @standing = @standing.after(move, turn.ending)
  if turn.ending is none {
    @wish = wish_at(@board.spelled, @wish)
  } else {
    @wish = none
    @racks = draws.refilled_racks(@racks, edit @bag)
  }

  prove every seat: Seat { @board.hunches.of(seat).allows(@racks.of(seat)) } by {
    cases turn.ending is none
  }

  @correction = none
  @turns.push(turn)
}

fn wish_at(spelled: Str, earlier: Text?) -> Text? {
  claim is_kept_hope(result, earlier, spelled)

  reachable = words.within_reach(spelled)

  // With one word left, there's nothing else that the player could be hoping for.
  if reachable is [only] { return only }
  if earlier is some(word) and reachable.has(word) { word } else { none }
}

// All that a move does to a scene.
spec fn has_made(after: Scene, before: Scene, move: Move) -> Bool {
  has_recorded(after, before, move)
    and after.turns.last() is some(turn)
    and board.has_advanced(after.board, before.board, move, turn.ending)
    and requests.has_settled(after.standing, before.standing, move, turn.ending)
    and has_moved_tiles(after, before, move)
    and has_kept_hope(after, before)
    and after.correction is none
}

// A played tile leaves its rack, and no other does, so a blank moves none. Nobody draws until the
// word ends.
spec fn has_moved_tiles(after: Scene, before: Scene, move: Move) -> Bool {
  every seat: Seat {
    every letter: Letter {
      is_played = seat == before.board.mover and move == :add(letter)
      is_kept = before.racks.of(seat).has(letter) and not is_played
      is_held = after.racks.of(seat).has(letter)
      if has_ended_word(after, before) { is_held or not is_kept } else { is_held == is_kept }
    }
  }
}

spec fn has_ended_word(after: Scene, before: Scene) -> Bool {
  after.board.endings.size > before.board.endings.size
}

// The end of a word clears the player's hope.
spec fn has_kept_hope(after: Scene, before: Scene) -> Bool {
  if has_ended_word(after, before) {
    after.wish is none
  } else {
    is_kept_hope(after.wish, before.wish, after.board.spelled)
  }
}

// Within a word, the player's hope is the one that they had, if it's still within reach, or else
// the only word that's left. Otherwise they have none.
spec fn is_kept_hope(hope: Text?, earlier: Text?, spelled: Str) -> Bool {
  hope
    == if earlier is some(word) and words.is_within_reach(word, spelled) {
      earlier
    } else if words.within_reach(spelled) is [only] {
      some(only)
    } else {
      none
    }
}

// There's one more turn in the record, and it has the racks, hopes, requests and correction from
// just before the move.
spec fn has_recorded(after: Scene, before: Scene, move: Move) -> Bool {
  after.turns.size == before.turns.size + 1
    and after.turns.last() is some(turn)
    and turn.move == move
    and turn.mover == before.board.mover
    and turn.spelled == before.board.spelled
    and turn.racks == before.racks
    and turn.standing == before.standing
    and turn.correction == before.correction
    and turn.hopes.you == before.wish
    and every seat: Seat { turn.hopes.of(seat) == before.hope_of(seat) }
}

// A partner moves and hopes in the same way whatever the other racks, the bag, the requests, the
// player's blanks, wish and correction, and the earlier hopes may be.
pub proof fn partners_cannot_peek(one: Scene, other: Scene, seat: Seat) {
  require seat != :you and identical(one.board, other.board)
  require one.racks.of(seat) == other.racks.of(seat)
  claim one.hope_of(seat) == other.hope_of(seat)
  claim if one.board.mover == seat { one.partners_decision() == other.partners_decision() }
}

// Until the scene is over, what the page can read is the same whatever the partners hold and hope
// for, so long as the audience has seen the same play.
pub proof fn page_cannot_peek(one: Scene, other: Scene, seen: [Play]) {
  require not one.is_over() and not other.is_over()
  require record.is_public_part(seen, one.turns) and record.is_public_part(seen, other.turns)
  require one.racks.you == other.racks.you
  claim one.plays() == other.plays()
  claim one.revealed() == other.revealed() and one.your_rack() == other.your_rack()
}

spec fn has_same_tiles(one: Scene, other: Scene) -> Bool {
  identical(one.board, other.board) and one.racks == other.racks and identical(one.bag, other.bag)
}

// A claim can't call a function that edits its argument, so it calls this.
fn Scene.after(take self, move: Move) -> Scene {
  proved require @allows(move)

  var next = self
  next.commit(move)
  next
}

// Under either rules, a deal begins alike.
pub proof fn requests_change_no_deal(deal: Int) {
  claim if Scene.new(deal) returns one {
    if Scene.new(deal, rules: :original) returns other {
      has_same_tiles(one, other) and one.wish == other.wish
    }
  }
}

// Whatever was asked, and whatever the player hopes for or has corrected, the same move leaves the
// same board, racks and undrawn tiles. By `partners_cannot_peek`, the partners then go on moving
// and hoping alike. If the player's hope was the same, it still is.
pub proof fn same_move_draws_alike(one: Scene, other: Scene, move: Move) {
  require has_same_tiles(one, other) and one.allows(move) and other.allows(move)
  claim if one.after(move) returns next {
    if other.after(move) returns other_next {
      has_same_tiles(next, other_next)
        and if one.wish == other.wish { next.wish == other_next.wish }
    }
  }
}

// The plays that the applause is added up from pay each request once at most, and no other gesture.
pub proof fn no_request_pays_twice(scene: Scene, gesture: Gesture) {
  claim scene.plays().count(play => play.request_met == gesture)
    <= Int(scene.standing.asked.has(gesture))
}

// What a partner's card says for certain about a rack is true.
pub proof fn cards_never_mislead(scene: Scene, seat: Seat, letter: Letter) {
  spec percent = scene.board.hunches.of(seat).percent(letter)
  claim if percent == 0 { not scene.racks.of(seat).has(letter) }
  claim if percent == 100 { scene.racks.of(seat).has(letter) }
}

// Under a full bar, the hand really will have the tile when its turn comes, and under an empty one
// it won't.
pub proof fn bars_never_mislead(scene: Scene, word: Str, at: Size) {
  require word.starts_with(scene.board.spelled) and scene.board.spelled.size + at < word.size

  spec needs = hints.needs(word, scene.your_rack(), scene.board)
  spec need = needs[at]
  spec will_hold = scene.racks.of(need.due).has(need.letter)
    and not hints.uses_up(needs[..at], need.due, need.letter)
  claim if need.percent == 0 { not will_hold }
  claim if need.percent == 100 { will_hold }

  cards_never_mislead(scene, need.due, need.letter)
}
