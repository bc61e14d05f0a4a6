// The end of a scene: how it went, and what to do next.
import browser
import ./career
import ./game
import ./narration
import ./panel { Panel }
import ./player
import ./replay
import ./review
import ./words { Gesture }

pub view CurtainCall() {
  var link_notice = ""
  live applause = review.applause(game.attempts)

  action copy_link() {
    skip if running

    link = "{page_address()}?deal={game.deal}"
    @link_notice = if await Clipboard.write(link) {
      "Copied. Whoever opens it starts with the same racks."
    } else {
      link
    }
  }

  <Panel aria-label="Curtain call">
    <div class="cue" role="status">
      <h2>{review.verdict(game.rules, @applause)}</h2>
      <p>{narration.summary(game.attempts)}</p>
    </div>
    <ol class="story">
      for number, attempt in game.attempts key number {
        <li class.dropped={attempt.ending is :dropped(_)}>
          <b>{attempt.label()}</b>
          <span>
            {narration.story_line(attempt.ending)} <small>
              {narration.describe_meaning(attempt, game.revealed)}
            </small>
            if attempt.request_met is some(gesture) {
              <span class="reward">{narration.describe_request_met(gesture)}</span>
            }
          </span>
          <span class="earned">"+{attempt.applause()}"</span>
        </li>
      }
    </ol>
    <p class="career">
      "Your best is {career.best_applause} applause. The puppet knows {career.repertoire.size} of its {Gesture.all.size} gestures."
    </p>
    <div class="row">
      <button class="primary" on.click={replay.begin()}>"Watch the replay"</button>
      <button on.click={player.start_new_scene()}>"New scene"</button>
      <button class="ghost" on.click={copy_link()}>"Share this deal"</button>
    </div>
    <p class="career" role="status">{@link_notice}</p>
  </Panel>
}

fn page_address() -> Text { "{window.location.origin}{window.location.pathname}" }
