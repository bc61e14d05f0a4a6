// The one scene that the browser keeps: when it's read, and when it's replaced.
import router
import ./history { History }

const storage_key = "scene"

// The scene that the page loads with, and whether it's in place of one that couldn't come back.
pub data Loaded { history: History, has_lost_scene: Bool = false }

// The kept scene is read only as the page loads, so another tab's play never disturbs this one's.
pub fn load() -> Loaded {
  if deal_in_address() is some(deal) { return Loaded { history: History(deal) } }
  kept = Storage.get(:local, storage_key)
  if kept is some(text) and history.from_text(text) is some(brought_back) {
    return Loaded { history: brought_back }
  }

  Loaded { history: deal_and_keep(), has_lost_scene: kept is not none }
}

// Deals a scene at random, in place of the kept one.
pub fn deal_and_keep() -> History {
  // Otherwise a reload would go back to a deal that came from a link.
  if deal_in_address() is not none { router.replace("/") }
  dealt = History(Random.below(1_000_000))
  _ = save(dealt)
  dealt
}

// A deal that came from a link replaces the kept scene only once a move has been made in it.
pub fn keep_up_to_date(latest: History) {
  if deal_in_address() is none {
    _ = save(latest)
  } else if not latest.scene.plays().is_empty() and save(latest) {
    router.replace("/")
  }
}

fn deal_in_address() -> Int? { (try router.query("deal")).to_int() }

// Returns false if the browser wouldn't save it.
fn save(latest: History) -> Bool { Storage.set(:local, storage_key, latest.to_text()) }
