// The two things to look up during a scene: how to play, and the whole word list.
import widgets/dialog
import ./career
import ./game
import ./keepsakes { Thumbnail }
import ./words { Gesture }

pub view HowToPlay(on.close) {
  <dialog.Dialog class="guide" aria-label="How to play" on.close={on.close()}>
    <Heading title="How to play" on.close={on.close()}/>
    <p>
      "You, "
      <b class="ines">"Ines"</b>
      " and "
      <b class="otto">"Otto"</b>
      " work one puppet, and may not speak on stage. Each of you has a hidden rack of eight different letters."
    </p>
    <ol>
      <li>
        <b>"Add a letter in turn."</b>
        " Pick the word that you mean, and its next letter is played. The others see only the letter, and have to guess the rest."
      </li>
      <li>
        <b>"Finish a word, and the puppet performs it."</b>
        " It earns one applause for each letter, and double if it's the word that its first letter was played for. A word that the scene has had already earns just one."
      </li>
      <li>
        <b>"Correct your opening."</b>
        " After you play a word's first letter, Ines thinks for three seconds. Until she moves, picking another word with that letter makes it the one that can earn double, at no cost. Once she has played or hesitated, a pick changes only your hope."
      </li>
      <li>
        <b>"Meet the audience's three requests."</b>
        " Only you know them. The first finished word with a requested gesture earns 10 more applause, never doubled, and a blank. A pink tag shows which request a word would meet."
      </li>
      <li>
        <b>"Play a blank for a letter that you lack."</b>
        " You start with one. Once a word has begun, it can stand for the next letter of the word that you hope for. Your partners see that it's a blank, and have none themselves. Unused blanks earn nothing."
      </li>
      <li>
        <b>"Hesitate to pass."</b>
        " A partner hesitates only when none of its letters fits, so that tells you what it lacks. You may hesitate whenever you like. Three hesitations in a row drop the word."
      </li>
      <li>
        <b>"Read their cards."</b>
        " The gauges show what their choices and hesitations have given away. Racks are filled again after each word."
      </li>
      <li>
        <b>"Earn an encore."</b>
        " A scene is seven words, and has an eighth if you meet all three requests by then. The verdict improves at 35, 50, 65 and 80 applause."
      </li>
      <li>
        <b>"After the last word, watch the replay"</b> " to see what each of you was hoping for."
      </li>
    </ol>
    if game.rules == :original {
      <p class="alert">
        "This scene began before there were requests, blanks or encores, so it ends under the earlier rules."
      </p>
    }
    <p class="keys">
      "You can also type a letter to pick its tile, press "
      <kbd>"Esc"</kbd>
      " to put it back, press "
      <kbd>"?"</kbd>
      " to play a blank, and press "
      <kbd>"."</kbd>
      " to hesitate. "
      <kbd>"←"</kbd>
      " and "
      <kbd>"→"</kbd>
      " step through the replay."
    </p>
  </dialog.Dialog>
}

pub view WordList(on.close) {
  <dialog.Dialog class="guide word-list" aria-label="The word list" on.close={on.close()}>
    <Heading title="The word list" on.close={on.close()}/>
    <p>
      "{words.listed.size} words earn {Gesture.all.size} gestures. The puppet has performed {career.repertoire.size} of them."
    </p>
    <ul class="gestures">
      for gesture in Gesture.all { <Group gesture={gesture}/> }
    </ul>
  </dialog.Dialog>
}

view Heading(title: Str, on.close) {
  <header>
    <h2>{title}</h2>
    <button class="small" on.click={on.close()}>"Close"</button>
  </header>
}

view Group(gesture: Gesture) {
  live is_known = career.repertoire.has(gesture)
  live is_requested = game.scene.standing.is_open(gesture)

  <li class.known={@is_known} class.requested={@is_requested}>
    <span class="picture"><Thumbnail gesture={gesture}/></span>
    <div>
      <h3>
        {gesture.title} if @is_known { <small>" · performed"</small> }
      </h3>
      if @is_requested {
        <strong class="mark">"Would meet an open request"</strong>
      }
      <p>{gesture.words().map(word => word.lower_ascii()).join(", ")}</p>
    </div>
  </li>
}
