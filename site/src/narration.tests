test "a repeated word is explained as one, even if it was meant" {
  attempt = Attempt {
    ending: :finished("OWL"),
    opener: :ines,
    is_as_meant: true,
    is_repeat: true,
    request_met: none,
    first_turn: 0,
    last_turn: 2,
  }

  expect describe_applause(attempt) == "The audience has seen that word already: 1 applause."
  expect describe_applause(Attempt { ..attempt, is_repeat: false })
    == "That's just what Ines meant, so it counts double: 6 applause."
}

test "the summary counts neither a dropped word nor one that came out differently as meant" {
  meant = Attempt {
    ending: :finished("OWL"),
    opener: :you,
    is_as_meant: true,
    is_repeat: false,
    request_met: none,
    first_turn: 0,
    last_turn: 2,
  }

  attempts = [
    meant,
    Attempt { ..meant, ending: :finished("OAR"), is_as_meant: false },
    Attempt { ..meant, ending: :dropped("OW"), is_as_meant: false },
  ]
  expect summary(attempts) == "9 applause. You finished 2 of 3 words, 1 of them as first meant."
}
