// How long a scene is, which depends on the requests that its words have met.
part of scene

pub const words_before_encore = 7

// How many words the scene has, as things stand.
pub fn Scene.length(self) -> Int { words_before_encore + Int(@standing.has_earned_encore()) }

pub fn Scene.is_over(self) -> Bool {
  claim result == (@board.endings.size == words_due(self))

  @board.endings.size >= @length()
}

// Whether all that's left of the scene is its encore.
pub fn Scene.is_at_encore(self) -> Bool {
  @board.endings.size == words_before_encore and not @is_over()
}

// The rule that `Scene.length` has to keep. It goes by the words themselves, and not the standing.
spec fn words_due(scene: Scene) -> Int {
  if deserves_encore(scene) { 8 } else { 7 }
}

// Every request was met by one of the first seven words.
spec fn deserves_encore(scene: Scene) -> Bool {
  not scene.standing.asked.is_empty() and every gesture in scene.standing.asked {
    any at, ending in scene.board.endings { at < 7 and performs(ending, gesture) }
  }
}

spec fn performs(ending: Ending, gesture: Gesture) -> Bool {
  ending is :finished(word) and words.gesture_of(word) == gesture
}

// The plays that the applause is added up from pay each request once at most, and no other gesture.
pub proof fn no_request_pays_twice(scene: Scene, gesture: Gesture) {
  claim scene.plays().count(play => play.request_met == gesture)
    <= Int(scene.standing.asked.has(gesture))
}
