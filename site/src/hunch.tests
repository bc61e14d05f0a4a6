import ./board { board_after }

test "a fresh rack could be any eight letters" {
  hunch = board_after("").hunches.ines
  expect hunch.odds.size == 12_870
  expect (rack.alphabet.sum(letter => hunch.chance_of(letter)) - 8.0).abs() < 0.0001
  expect hunch.chance_of('E') > hunch.chance_of('B')
}

fn ruled_out(hunch: Hunch) -> Text {
  rack.alphabet.filter(letter => hunch.rules_out(letter)).map(rack.name).join("")
}

test "a partner's hesitation rules out just the letters that would have fitted" {
  expect ruled_out(board_after("W.").hunches.ines) == "AEHIOR"
}

test "a letter that was played is gone, until its owner draws again" {
  hunch = board_after("WR").hunches.ines
  expect hunch.rules_out('R')
  expect not hunch.after_draw().rules_out('R')
}

test "the player's hesitation rules nothing out, but makes those letters less likely" {
  before = board_after("WRE").hunches.you
  after = board_after("WRE.").hunches.you
  expect not after.rules_out('N')
  expect after.chance_of('N') < before.chance_of('N') / 2.0
}

test "a choice of letter says which words were meant" {
  hunch = board_after("W").hunches.you
  expect (words.within_reach("W").sum(word => hunch.chance_meant(word)) - 1.0).abs() < 0.0001
  expect hunch.chance_meant("MOON") == 0.0
}

test "meanings don't carry over to the next word" {
  expect board_after("WR").hunches.ines.chance_meant("WREN") == 1.0
  expect board_after("WREN").hunches.ines.chance_meant("WREN") == 0.0
}

test "a blank shows that the player lacks its letter, and takes no tile from their rack" {
  hunch = board_after("S..t").hunches.you
  expect ruled_out(hunch) == "ST"
  expect (rack.alphabet.sum(letter => hunch.chance_of(letter)) - 7.0).abs() < 0.0001
}

test "the partners guess what a blank means, among the words that it continues" {
  hunch = board_after("S..t").hunches.you
  chances = words.within_reach("ST").map(word => hunch.chance_meant(word))
  expect (chances.sum() - 1.0).abs() < 0.0001 and chances.count(chance => chance > 0.0) > 1
}
