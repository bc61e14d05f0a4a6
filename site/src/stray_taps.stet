// When the player's panel has just changed, a tap on it may be meant for what was there before.
// pace.stet starts the guard against such taps, and panel.stet ignores them while it's on.

const guard_time = 0.7s

pub live is_guarding = guard.running

pub action guard() {
  restart if running

  await sleep(guard_time)
}
