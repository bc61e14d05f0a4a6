// The word that each of the three hopes for.
part of scene

fn Scene.hope_of(self, seat: Seat) -> Text? {
  if seat == :you {
    @your_hope
  } else if seat == @board.mover {
    @partners_decision().hope
  } else {
    partner.hope_while_watching(seat, @racks.of(seat), @board)
  }
}

// Each hope was a listed word that was within reach at the time. Only the player can be without
// one.
spec fn has_real_hopes(turn: Turn) -> Bool {
  every seat: Seat {
    if turn.hopes.of(seat) is some(word) {
      words.is_within_reach(word, turn.spelled)
    } else {
      seat == :you
    }
  }
}

// The player may change their mind at any time, but only to a word that's within reach.
pub fn Scene.hope_for(edit self, word: Str) {
  claim @your_hope
    == if words.is_within_reach(word, @board.spelled) { some(word) } else { old @your_hope }
  claim identical(self, Scene { ..old self, your_hope: @your_hope })

  if words.listed.has(word) and words.next_letter(word, @board.spelled) is not none {
    @your_hope = word
  }
}

fn hope_at(spelled: Str, earlier: Text?) -> Text? {
  claim is_kept_hope(result, earlier, spelled)

  reachable = words.within_reach(spelled)

  // With one word left, there's nothing else that the player could be hoping for.
  if reachable is [only] { return only }
  if earlier is some(word) and reachable.has(word) { word } else { none }
}

// Within a word, the player's hope is the one that they had, if it's still within reach, or else
// the only word that's left. Otherwise they have none.
spec fn is_kept_hope(hope: Text?, earlier: Text?, spelled: Str) -> Bool {
  hope
    == if earlier is some(word) and words.is_within_reach(word, spelled) {
      earlier
    } else if words.within_reach(spelled) is [only] {
      some(only)
    } else {
      none
    }
}

// The end of a word clears the player's hope.
spec fn has_kept_hope(after: Scene, before: Scene) -> Bool {
  if has_ended_word(after, before) {
    after.your_hope is none
  } else {
    is_kept_hope(after.your_hope, before.your_hope, after.board.spelled)
  }
}
