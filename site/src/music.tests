import test_tabs
import ./helpers { open_first_deal, spell_bloom, spelled }
import ./words { Gesture }

test "each gesture has a tune of its own, which ends before the gesture does" {
  tunes = Gesture.all.map(gesture => Text(tune(:perform(gesture))))
  expect Set.of(tunes).size == Gesture.all.size
  expect tunes.all(beats => F64(beats.size) * seconds_per_beat < motion.seconds(:perform(:moon)))
}

test "the music starts off, and the scene plays on once it's turned on" with test_tabs {
  set_time_limit(120s)
  tab = open_first_deal()
  expect tab.attribute("Music", "aria-pressed") == "false"
  tab.click("Music")
  spell_bloom(tab)
  expect tab.attribute("Music", "aria-pressed") == "true" and spelled(tab) == "BLOOM"
}

// A test can't listen, so it's the claim in music.stet that fails if the tune could go on.
test "the music can be turned off in the middle of a tune, and on again" with test_tabs {
  set_time_limit(120s)
  tab = open_first_deal()
  tab.click("Music")
  spell_bloom(tab)
  for pressed in ["false", "true"] {
    tab.click("Music")
    expect tab.attribute("Music", "aria-pressed") == pressed
  }
}
