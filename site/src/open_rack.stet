// A rack turned face up for the replay, as it was when the turn was taken.
import ./rack
import ./record { Turn }
import ./seat { Seat }
import ./words

pub view OpenRack(seat: Seat, turn: Turn) {
  live fitting = words.followers(turn.spelled)

  <section
    class="partner {seat.name}"
    class.moving={turn.mover == seat}
    aria-label="Rack: {seat.title}"
  >
    <h2>{seat.title} <small>" held"</small></h2>
    <ul class="open-rack">
      for letter in turn.racks.of(seat).letters() {
        <li
          class.fits={@fitting.has(letter)}
          class.played={turn.mover == seat and turn.move == :add(letter)}
        >
          {rack.name(letter)}
        </li>
      }
    </ul>
  </section>
}
