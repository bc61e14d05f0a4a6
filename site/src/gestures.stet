// The key poses of the twelve gestures. They're evenly spaced in time.
import ./pose { Pose, at }
import ./words { Gesture }

pub fn key_poses(gesture: Gesture) -> List<Pose> {
  match gesture {
    :moon => reach_for_moon()
    :rose => smell_rose()
    :bird => greet_bird()
    :rain => open_umbrella()
    :lantern => raise_lantern()
    :song => sing()
    :twirl => pirouette()
    :leap => leap()
    :sleep => doze()
    :tear => wipe_tear()
    :boat => wave_to_boat()
    :heart => offer_heart()
  }
}

fn reach_for_moon() -> List<Pose> {
  reaching = Pose {
    hip: at(34.0, -104.0),
    lean: 18.0,
    nod: -26.0,
    left_hand: at(-62.0, 30.0),
    right_hand: at(56.0, -46.0),
    left_foot: at(-34.0, -36.0),
    right_foot: at(38.0, -10.0),
  }

  [Pose { nod: -20.0 }, reaching, Pose { ..reaching, hip: at(46.0, -118.0), lean: 24.0 }, reaching]
}

fn smell_rose() -> List<Pose> {
  stooping = Pose {
    hip: at(18.0, -58.0),
    lean: 34.0,
    nod: 14.0,
    left_hand: at(-52.0, 30.0),
    right_hand: at(42.0, 56.0),
    left_foot: at(-48.0, -4.0),
    right_foot: at(48.0, -4.0),
  }

  smelling = Pose { nod: 14.0, eyelids: 1.0, right_hand: at(8.0, 12.0) }
  [stooping, stooping, smelling, Pose { ..smelling, hip: at(0.0, -101.0), nod: -4.0 }, smelling]
}

fn greet_bird() -> List<Pose> {
  offering = Pose { lean: -4.0, nod: -12.0, left_hand: at(-68.0, -10.0) }
  near = Pose { nod: -18.0, left_hand: at(-44.0, -6.0) }
  [
    offering,
    offering,
    near,
    Pose { ..near, eyelids: 1.0 },
    Pose { ..offering, left_hand: at(-56.0, -44.0) },
  ]
}

fn open_umbrella() -> List<Pose> {
  feeling = Pose { nod: -16.0, left_hand: at(-62.0, 14.0) }
  sheltered = Pose { lean: -5.0, left_hand: at(-50.0, 20.0), right_hand: at(16.0, -4.0) }
  [
    feeling,
    sheltered,
    Pose { ..sheltered, lean: 5.0, right_foot: at(34.0, -22.0) },
    Pose { ..sheltered, eyelids: 1.0 },
  ]
}

fn raise_lantern() -> List<Pose> {
  lighting = Pose { nod: 16.0, left_hand: at(52.0, 34.0), right_hand: at(34.0, 8.0) }
  raised = Pose { lean: 8.0, nod: -12.0, right_hand: at(54.0, -44.0) }
  [
    lighting,
    lighting,
    raised,
    Pose { ..raised, lean: -8.0, nod: 10.0, right_hand: at(36.0, -58.0) },
  ]
}

fn sing() -> List<Pose> {
  breath = Pose { nod: -8.0, eyelids: 1.0, left_hand: at(14.0, 22.0), right_hand: at(60.0, 10.0) }
  swaying = Pose { ..breath, lean: -9.0, right_hand: at(60.0, -34.0) }
  high_note = Pose {
    ..breath,
    hip: at(0.0, -102.0),
    left_hand: at(-58.0, -40.0),
    right_hand: at(58.0, -40.0),
  }

  [breath, swaying, Pose { ..breath, lean: 9.0 }, high_note, high_note]
}

fn pirouette() -> List<Pose> {
  poised = Pose {
    hip: at(0.0, -102.0),
    nod: -4.0,
    left_hand: at(-14.0, -62.0),
    right_hand: at(14.0, -62.0),
    left_foot: at(-4.0, -8.0),
    right_foot: at(6.0, -50.0),
  }

  // The second turn unwinds the first, as it must on strings.
  [poised, Pose { ..poised, spin: 360.0, eyelids: 1.0 }, poised]
}

fn leap() -> List<Pose> {
  crouched = Pose {
    hip: at(-16.0, -58.0),
    lean: 10.0,
    left_hand: at(-46.0, 44.0),
    right_hand: at(30.0, 56.0),
  }

  flying = Pose {
    hip: at(20.0, -140.0),
    lean: -6.0,
    nod: -12.0,
    left_hand: at(-68.0, -14.0),
    right_hand: at(60.0, -38.0),
    left_foot: at(-78.0, -106.0),
    right_foot: at(118.0, -128.0),
  }

  floating = Pose { ..flying, hip: at(30.0, -146.0), eyelids: 1.0, left_hand: at(-62.0, -34.0) }
  [crouched, flying, floating, flying, Pose { ..crouched, hip: at(6.0, -70.0) }]
}

fn doze() -> List<Pose> {
  yawning = Pose {
    nod: -12.0,
    eyelids: 1.0,
    left_hand: at(-34.0, -60.0),
    right_hand: at(-12.0, -16.0),
  }

  asleep = Pose {
    hip: at(0.0, -88.0),
    lean: 8.0,
    nod: 26.0,
    eyelids: 1.0,
    left_hand: at(58.0, 4.0),
    right_hand: at(24.0, -8.0),
  }

  [
    yawning,
    asleep,
    Pose { ..asleep, hip: at(2.0, -80.0), lean: 14.0 },
    asleep,
    Pose { hip: at(0.0, -104.0), nod: -8.0 },
  ]
}

fn wipe_tear() -> List<Pose> {
  downcast = Pose {
    hip: at(0.0, -90.0),
    lean: -5.0,
    nod: -16.0,
    eyelids: 0.5,
    left_hand: at(-10.0, 70.0),
  }

  wiping = Pose { ..downcast, eyelids: 1.0, left_hand: at(-2.0, -28.0) }
  [
    downcast,
    downcast,
    wiping,
    Pose { ..wiping, left_hand: at(-24.0, -24.0) },
    Pose { left_hand: at(-64.0, 0.0) },
  ]
}

fn wave_to_boat() -> List<Pose> {
  launching = Pose {
    hip: at(10.0, -72.0),
    lean: 30.0,
    right_hand: at(62.0, 30.0),
    left_foot: at(-36.0, -4.0),
  }

  waving = Pose { lean: 5.0, nod: 10.0, right_hand: at(58.0, -36.0) }
  back = Pose { ..waving, hip: at(0.0, -100.0), right_hand: at(22.0, -62.0) }
  [launching, launching, waving, back, waving, back, waving]
}

fn offer_heart() -> List<Pose> {
  clasping = Pose {
    nod: 14.0,
    eyelids: 1.0,
    left_hand: at(12.0, 24.0),
    right_hand: at(-12.0, 24.0),
  }

  offering = Pose {
    hip: at(6.0, -70.0),
    lean: 8.0,
    nod: -10.0,
    left_hand: at(14.0, 22.0),
    right_hand: at(68.0, -8.0),
    left_foot: at(-44.0, -4.0),
    right_foot: at(40.0, -4.0),
  }

  [clasping, clasping, offering, offering]
}
