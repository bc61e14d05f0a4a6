// The letters of the game, and the racks that hold them.

pub type Letter = u8

// The game has only sixteen letters, so that a few turns say a lot about a hidden rack.
pub const every_letter = Rack("ABDEGHILMNOPRSTW")

pub const alphabet: List<Letter> =
  List.filled_by(26, at => u8('A' + at)).filter(letter => every_letter.has(letter))

pub const full_size = 8

// A set of letters, with one bit for each. A rack never holds the same letter twice.
pub type Rack { bits: u32 = 0 }

fn bit(letter: Letter) -> u32 {
  if letter is 'A'..='Z' { u32(1) << (letter - 'A') } else { 0 }
}

pub fn Rack.new(letters: Str = "") -> Rack {
  var rack = Rack {}
  for letter in letters.bytes { rack = rack.plus(letter) }
  rack
}

pub fn Rack.has(self, letter: Letter) -> Bool { @bits & bit(letter) != 0 }

pub fn Rack.plus(self, letter: Letter) -> Rack {
  claim every other: Letter {
    result.has(other) == (@has(other) or (other == letter and letter is 'A'..='Z'))
  }

  Rack { bits: @bits | bit(letter) }
}

pub fn Rack.minus(self, letter: Letter) -> Rack {
  claim every other: Letter { result.has(other) == (@has(other) and other != letter) }

  Rack { bits: @bits & ~bit(letter) }
}

pub fn Rack.union(self, other: Rack) -> Rack { Rack { bits: @bits | other.bits } }

pub fn Rack.shared_with(self, other: Rack) -> Rack { Rack { bits: @bits & other.bits } }

pub fn Rack.is_within(self, other: Rack) -> Bool { @bits & ~other.bits == 0 }

pub fn Rack.letters(self) -> List<Letter> { alphabet.filter(letter => @has(letter)) }

pub fn Rack.missing(self) -> List<Letter> { alphabet.filter(letter => not @has(letter)) }

pub fn name(letter: Letter) -> Text { "{Char(letter)}" }

expect Rack("WREN").letters().map(name) == ["E", "N", "R", "W"]
expect Rack("MOON").minus('O') == Rack("MN")
expect Rack("ABDEGHILMNOPRS").missing().map(name) == ["T", "W"]
expect not Rack("A").has('a')
