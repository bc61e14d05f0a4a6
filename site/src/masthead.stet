// The top of the page, with the buttons that aren't moves.
import icons { Icon }
import widgets/dialog
import ./guides { HowToPlay, WordList }
import ./music
import ./pace
import ./player

type Guide = how_to_play | word_list

pub view Masthead() {
  var open_guide: Guide? = none

  <header class="masthead">
    <hgroup>
      <h1>"Three Hands, One Puppet"</h1>
      <p>"Spell words in turn with two partners who may not speak."</p>
    </hgroup>
    // The curtain call has a button of its own.
    if not pace.is_over {
      <button class="ghost small" on.click={player.leave_scene()}>"New scene"</button>
    }
    <button class="ghost small" on.click={@open_guide = :how_to_play}>"How to play"</button>
    <button class="ghost small" on.click={@open_guide = :word_list}>"Word list"</button>
    <button class="ghost small" aria-pressed={music.is_on} on.click={music.toggle()}>
      <Icon name={if music.is_on { icons.volume_2 } else { icons.volume_x }}/>"Music"
    </button>
  </header>
  <dialog.ConfirmDialog/>
  match @open_guide {
    some(:how_to_play) => <HowToPlay on.close={@open_guide = none}/>
    some(:word_list) => <WordList on.close={@open_guide = none}/>
    none => {}
  }
}
