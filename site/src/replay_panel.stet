// The replay's controls, and the table of who hoped for what.
import fields
import icons { Icon }
import extra/data_table
import ./game
import ./narration
import ./panel { Panel }
import ./record { Turn }
import ./replay
import ./seat { Seat }

pub view ReplayPanel(turn: Turn, position: Size) {
  // The player asked for the replay, and nothing in it is a move, so it takes a tap at any time.
  <Panel aria-label="Replay" is_guarded={false}>
    <div class="cue" role="status">
      <h2>{narration.describe_intention(turn)}</h2>
      <p>{narration.describe_company(turn)}</p>
    </div>
    <Controls position={position}/>
    if turn.correction is some(word) {
      <p class="corrected">"You had corrected your opening to {word}."</p>
    }
    <Hopes position={position}/>
    <div class="row">
      <button on.click={replay.close()}>"Back to the curtain call"</button>
      <small class="key">"A bright tile is one that fitted."</small>
    </div>
  </Panel>
}

view Controls(position: Size) {
  live count = game.revealed.size

  <div class="controls">
    <button
      class="icon"
      aria-label="Previous turn"
      disabled={position == 0}
      on.click={replay.step(-1)}
    >
      <Icon name={icons.chevron_left}/>
    </button>
    <button
      class="icon primary"
      autofocus
      aria-label={if replay.is_playing { "Pause" } else { "Play" }}
      on.click={replay.play_or_pause()}
    >
      <Icon name={if replay.is_playing { icons.pause } else { icons.play }}/>
    </button>
    <button
      class="icon"
      aria-label="Next turn"
      disabled={replay.is_at_end}
      on.click={replay.step(1)}
    >
      <Icon name={icons.chevron_right}/>
    </button>
    <input
      type="range"
      aria-label="Turn"
      min="1"
      max={@count}
      value={position + 1}
      on.input={replay.go_to(value - 1)}
    />
    <span class="count">"Turn {position + 1} of {@count}"</span>
  </div>
}

data Line { position: Int, move: Text, you: Text, ines: Text, otto: Text }
Line is fields.Fields

fn line_for(position: Size) -> Line {
  turn = game.revealed[position]
  Line {
    position,
    move: narration.describe_move(turn.mover, turn.move),
    you: turn.hopes.you else "—",
    ines: turn.hopes.ines else "—",
    otto: turn.hopes.otto else "—",
  }
}

const row_height = 42
const rows_above = 4

// The turns of the word that the replay is in.
view Hopes(position: Size) {
  live attempt = game.attempts[replay.word_number]
  live lines = List.filled_by(
    @attempt.last_turn - @attempt.first_turn + 1,
    at => line_for(@attempt.first_turn + at),
  )
  live columns = [data_table.column("move", "Move", sortable: false, width: 80)] + Seat.all.map(
    seat => data_table.column(seat.name, "{seat.title} hoped", sortable: false, width: 80)
  )
  live table = data_table.table(@lines, line => "{line.position}", @columns, is_paged: false)

  // A long word has more turns than the box can show.
  task follow_turn {
    restart on position

    await next_draw()
    Window.scroll("hopes", 0, max(position - @attempt.first_turn - rows_above, 0) * row_height)
  }

  <data_table.Table
    id="hopes"
    table={@table}
    label="Hopes during word {replay.word_number + 1}"
    cards={false}
    class="hopes"
  >
    view cell(line, field) {
      mover = game.revealed[line.position].mover

      if field == "move" {
        <button
          class="row-link plain {mover.name}"
          aria-label="Turn {line.position + 1}, {line.move}"
          aria-current={line.position == position}
          on.click={replay.go_to(line.position)}
        >
          {line.move}
        </button>
      } else {
        <span class="hope {mover.name}" class.acted={field == mover.name}>
          {@table.cell_text(line, field)}
        </span>
      }
    }
  </data_table.Table>
}
