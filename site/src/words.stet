// The built-in list of words, and the gesture that each of them earns.
import ./rack { Letter, Rack }

pub table Gesture | title: Str      | deed: Str {
  moon            | "The moon"      | "reaches for the moon"
  rose            | "The rose"      | "stoops to smell a rose"
  bird            | "The bird"      | "lets a bird land on one finger"
  rain            | "The rain"      | "opens a small umbrella"
  lantern         | "The lantern"   | "lights a lantern"
  song            | "The song"      | "sings without a sound"
  twirl           | "The pirouette" | "turns a slow pirouette"
  leap            | "The leap"      | "leaps, and forgets to come down"
  sleep           | "The doze"      | "falls asleep standing up"
  tear            | "The tear"      | "wipes away one tear"
  boat            | "The boat"      | "waves a paper boat out to sea"
  heart           | "The heart"     | "offers you its heart"
}

// No word may be the start of another, since a word is finished as soon as it's spelled.
table vocabulary(gesture: Gesture) -> Str {
  :moon    => "ASTRAL BEAM GLEAM HALO HIGH MARS METEOR MOON NIGHT ORBIT PLANET SHINE STAR WISH"
  :rose    => "AROMA ASTER BLOOM GARDEN GROW HERB IRIS MINT PETAL POLLEN ROSE SEED STEM THORN"
  :bird    => "BIRD EAGLE EGRET HERON MAGPIE NEST OWL PIGEON ROBIN SWAN SWOOP TERN WING WREN"
  :rain    => "DAMP DEW DRIP DROP GALE HAIL MIST PATTER RAIN SHOWER SLEET STORM WATER WET"
  :lantern => "AMBER BRIGHT DAWN EMBER GLINT GLOW GOLD HOME IGNITE LAMP LIGHT MOTH TAPER WARM"
  :song    => "ALTO ANTHEM ARIA BALLAD BELL HARP NOTE OBOE OPERA POEM SING SONG TENOR TRILL"
  :twirl   => "BALLET LOOP REEL RIBBON ROLL SAMBA SPIN SPIRAL SWIRL TANGO TWIRL TWIST WHEEL WHIRL"
  :leap    => "AGILE DART GAMBOL GLAD HARE LAMB LEAP NIMBLE RABBIT RISE ROMP SOAR SPRING TOAD"
  :sleep   => "BED DREAM DROWSE EASE IDLE LATE NAP NOD PILLOW REST SETTLE SLEEP SNORE TIRED"
  :tear    => "ALAS ALONE LAMENT LOST MISS MOPE REGRET SAD SIGH SOB SORROW TEAR WEEP WOE"
  :boat    => "BOAT HARBOR ISLE MAST OAR PIER PORT ROW SAIL SEA SHIP SHORE TIDE WHALE"
  :heart   => "ADORE ANGEL BOND BRIDE DEAR DOTE GENTLE HEART HOLD HOPE MEET PAIR SWEET TENDER"
}

pub fn Gesture.words(self) -> List<Text> { vocabulary(self).words().list().map(word => Text(word)) }

// The title as it's said in the middle of a sentence, such as "moon".
pub fn Gesture.noun(self) -> Text { @title.replace("The ", "") }

pub const listed: List<Text> = Gesture.all.flat_map(gesture => gesture.words()).sorted()

// Returns none if the word isn't listed.
pub fn gesture_of(word: Str) -> Gesture? {
  Gesture.all.first_where(gesture => gesture.words().has(word))
}

// The letter that `word` needs after `spelled`. It's none if the word begins in another way, or is
// already complete.
pub fn next_letter(word: Str, spelled: Str) -> Letter? {
  claim (result is not none) == (word.size > spelled.size and word.starts_with(spelled))
  claim if result is some(letter) { letter == word[spelled.size] }

  if word.starts_with(spelled) { word.bytes.get(spelled.size) } else { none }
}

pub spec fn is_within_reach(word: Str, spelled: Str) -> Bool {
  listed.has(word) and word.size > spelled.size and word.starts_with(spelled)
}

// A letter toward a word either finishes a listed one, or leaves that word within reach.
pub proof fn stays_within_reach(word: Str, spelled: Str, letter: Letter) {
  require listed.has(word) and next_letter(word, spelled) == letter and letter is 'A'..='Z'
  claim listed.has("{spelled}{Char(letter)}") or is_within_reach(word, "{spelled}{Char(letter)}")
}

// A first letter never finishes a word, so there's always an answer to it.
pub proof fn no_word_is_one_letter(word: Str) {
  require listed.has(word)
  claim word.size > 1
}

// The listed words that could still be made from `spelled`.
pub fn within_reach(spelled: Str) -> List<Text> {
  claim result == listed.filter(word => word.size > spelled.size and word.starts_with(spelled))

  listed.filter(word => next_letter(word, spelled) is not none)
}

// The listed words that have `letter` next.
pub fn continued_by(spelled: Str, letter: Letter) -> List<Text> {
  listed.filter(word => next_letter(word, spelled) == letter)
}

// The letters that can continue a listed word.
pub fn followers(spelled: Str) -> Rack {
  var found = Rack()
  for word in listed {
    if next_letter(word, spelled) is some(letter) { found = found.plus(letter) }
  }

  found
}

// Whether none of a rack's letters can continue a listed word.
pub fn is_stuck(own: Rack, spelled: Str) -> Bool {
  claim result == every word in listed {
    if word.size > spelled.size and word.starts_with(spelled) { not own.has(word[spelled.size]) }
  }

  listed.all(word => not (next_letter(word, spelled) is some(letter) and own.has(letter)))
}

const letter_counts: List<F64> = List.filled_by(256, letter => {
  F64(listed.sum(word => word.bytes.count(other => other == letter)))
})

// How often a letter comes up in the list. Tiles are drawn in these proportions.
pub fn frequency(letter: Letter) -> F64 { letter_counts[letter] }
