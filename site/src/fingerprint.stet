// A short text that tells one scene from another, without spelling out anyone's rack or hope.
// Browsers keep it, so a change to how it's worked out loses every scene that they've kept.
import fnv
import ./rack { Rack }
import ./record { Turn }
import ./seat { BySeat, Seat }
import ./words { Gesture }

pub fn of(
  turns: [Turn],
  racks: BySeat<Rack>,
  your_hope: Text?,
  asked: [Gesture],
  correction: Text? = none,
) -> Text {
  lines = turns.map(turn_line)
    + ["{tiles(racks)} {your_hope else "-"}{corrected(correction)}"]
    + asked.map(gesture => Text(gesture.name))
  fnv.hash_64(lines.join("\n")).hex(16)
}

fn turn_line(turn: Turn) -> Text {
  move = match turn.move {
    :add(letter) => rack.name(letter)
    :blank(letter) => "?{rack.name(letter)}"
    :hesitate => "-"
  }

  hopes = Seat.all.map(seat => Text(turn.hopes.of(seat) else "-")).join(" ")
  ending = match turn.ending {
    some(:finished(_)) => "finished"
    some(:dropped(_)) => "dropped"
    none => "-"
  }

  "{turn.mover.name} {turn.spelled} {move} {ending} {tiles(turn.racks)} {hopes}{corrected(turn.correction)}"
}

// A scene with no correction has the fingerprint that it had before there were any.
fn corrected(correction: Text?) -> Text {
  if correction is some(word) { " >{word}" } else { "" }
}

fn tiles(racks: BySeat<Rack>) -> Text {
  Seat.all.map(seat => racks.of(seat).letters().map(rack.name).join("")).join(" ")
}
