import ./rack

test "every word has three to six letters, all of which are in the game" {
  for word in listed {
    expect 3 <= word.size <= 6
    expect word.bytes.all(letter => rack.alphabet.has(letter))
  }
}

test "no word is listed twice, or is the start of another" {
  for word in listed { expect listed.count(other => other.starts_with(word)) == 1 }
}

test "any letter can open a word" { expect followers("").letters() == rack.alphabet }

expect listed.size == 168
expect gesture_of("WREN") == :bird and gesture_of("WRE") is none
expect within_reach("SH") == ["SHINE", "SHIP", "SHORE", "SHOWER"]
expect within_reach("SHIP").is_empty()
expect followers("SH") == Rack("IO")
expect is_stuck(Rack("ABDE"), "SH") and not is_stuck(Rack("ABDI"), "SH")
