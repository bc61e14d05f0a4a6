// The letters of the game, and the racks that hold them.

pub type Letter = u8

// The game has only sixteen letters, so that a few turns say a lot about a hidden rack.
pub const every_letter = Rack("ABDEGHILMNOPRSTW")

pub const alphabet: List<Letter> =
  List.filled_by(26, at => u8('A' + at)).filter(letter => every_letter.has(letter))

pub const full_size = 8

// A set of letters, with one bit for each. A rack never holds the same letter twice.
pub type Rack { bits: u32 = 0 }

fn bit(letter: Letter) -> u32 {
  if letter is 'A'..='Z' { u32(1) << (letter - 'A') } else { 0 }
}

pub fn Rack.new(letters: Str = "") -> Rack {
  var rack = Rack {}
  for letter in letters.bytes { rack = rack.plus(letter) }
  rack
}

pub fn Rack.has(self, letter: Letter) -> Bool { @bits & bit(letter) != 0 }

pub fn Rack.plus(self, letter: Letter) -> Rack {
  claim every other: Letter {
    result.has(other) == (@has(other) or (other == letter and letter is 'A'..='Z'))
  }

  Rack { bits: @bits | bit(letter) }
}

pub fn Rack.minus(self, letter: Letter) -> Rack {
  claim every other: Letter { result.has(other) == (@has(other) and other != letter) }
  claim if @has(letter) { result.size() == @size() - 1 }
  claim if @is_within(every_letter) { result.is_within(every_letter) }

  Rack { bits: @bits & ~bit(letter) }
}

pub fn Rack.union(self, other: Rack) -> Rack {
  claim every letter: Letter { result.has(letter) == (@has(letter) or other.has(letter)) }

  Rack { bits: @bits | other.bits }
}

pub fn Rack.shared_with(self, other: Rack) -> Rack { Rack { bits: @bits & other.bits } }

pub fn Rack.is_within(self, other: Rack) -> Bool {
  claim every letter: Letter {
    if result and @has(letter) { other.has(letter) }
  }

  claim result == (@union(other) == other)

  @bits & ~other.bits == 0
}

pub fn Rack.size(self) -> Int { @bits.count_ones() }

pub fn Rack.letters(self) -> List<Letter> {
  claim if @is_within(every_letter) { result.size == @size() }

  alphabet.filter(letter => @has(letter))
}

pub fn Rack.missing(self) -> List<Letter> {
  claim every letter: Letter {
    result.has(letter) == (every_letter.has(letter) and not @has(letter))
  }

  prove every letter in alphabet { every_letter.has(letter) }
  prove every letter: Letter { alphabet.has(letter) == every_letter.has(letter) }
  alphabet.filter(letter => not @has(letter))
}

// Whether a rack is what `earlier` could become by drawing this many tiles.
pub spec fn Rack.could_follow(self, earlier: Rack, draws: Int) -> Bool {
  earlier.is_within(self) and @is_within(every_letter) and @size() == earlier.size() + draws
}

// These two lemmas count the draws one at a time.
pub proof fn one_more_draw(later: Rack, earlier: Rack, draws: Int, letter: Letter) {
  require later.could_follow(earlier, draws) and later.missing().has(letter)
  claim later.plus(letter).could_follow(earlier, draws + 1)
}

pub proof fn has_last_draw(later: Rack, earlier: Rack, draws: Int) {
  require draws >= 0 and later.could_follow(earlier, draws + 1)
  claim any letter: Letter {
    before = later.minus(letter)
    before.could_follow(earlier, draws)
      and before.missing().has(letter)
      and before.plus(letter) == later
  }

  letter = u8('A' + (later.bits & ~earlier.bits).trailing_zeros())
  prove later.has(letter) and not earlier.has(letter)
  prove later.minus(letter).could_follow(earlier, draws)
}

pub fn name(letter: Letter) -> Text { "{Char(letter)}" }

expect Rack("WREN").letters().map(name) == ["E", "N", "R", "W"]
expect Rack("MOON").minus('O') == Rack("MN")
expect Rack("ABDEGHILMNOPRS").missing().map(name) == ["T", "W"]
expect not Rack("A").has('a')
