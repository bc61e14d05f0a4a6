# Three Hands, One Puppet
A word game for one person and two silent computer partners, Ines and Otto. The three of you take turns adding a letter from hidden racks, and each finished word lets a marionette perform a gesture. After seven words, a replay shows what each of you was hoping for at every turn.

It's a web page made of HTML and SVG, written in Stet. Stet's pages are experimental, and this one has been tried only in Chromium.

    stet run --watch    # serves it at http://127.0.0.1:8080
    stet test
    stet prove
    stet release        # writes the site to site/dist

## How to play
Pick the word that you mean, and its next letter is played. Your partners see only the letter. Their cards show how likely they are to hold each letter, going by their choices and hesitations. You can also type a letter to pick its tile, press Esc to put it back, and press `.` to hesitate. The arrow keys step through the replay.

Under each letter of a word is a bar: the chance that the hand due to play that letter still holds it when its turn comes, if nobody hesitates. Nobody draws during a word, so the bar is empty if the word has the same hand play the same letter earlier, as with the last E of EASE. A letter that comes twice but falls to different hands keeps both bars. The cards show what the partners hold now.

The brief left these open:
- The list has 168 words, made from sixteen letters. A rack is eight different letters, and is filled again after each word.
- A word earns one applause for each letter, and double if it's the word that its first letter was played for. A word that the scene has had already earns one.
- You may hesitate whenever you like. Three hesitations in a row drop the word, and it counts as one of the seven.
- Your hope is the word that you last picked, for as long as it's within reach, or else the only word that's left. When there's neither, the replay says that you had no word in mind.
- The browser keeps your best score and the gestures that you've seen. It doesn't keep a scene, so a reload starts a new one. An address such as `/?deal=1` always starts with the same racks.

## The rules that it keeps
These are proved for every deal and every way of playing. The proofs are about calls that return, so they don't rule out a panic.
- **Partners decide from their own racks and the public play alone.** Two scenes with the same public board give a partner with the same rack the same move and the same hope, whatever the other racks, the undrawn tiles and your hope may be. That the board holds nothing private isn't a claim. It follows from the board being told only of moves, and that a tile was drawn.
- **A partner hesitates when none of its letters can continue a listed word, and only then.**
- **Every letter comes from its player's rack,** and continues the listed word that's recorded as their hope.
- **Intentions are recorded at the time, and never revised.** Each move adds one turn to the record, with all three hopes and racks from just before it, and nothing changes or removes an earlier turn. That the replay draws this record faithfully is only tested.
- **A partner's card is never wrong when it's certain.** A letter whose chance is 0% isn't on that rack, and one at 100% is. Drawing the cards is only tested.
- **No bar promises a tile that the rest of the word will have used up.** Such a bar is empty, and every other bar has the figure from your rack or that partner's card. If the word goes on with nobody hesitating, the hand will have the tile under a full bar, and won't under an empty one. That a partner's card drops to 0% for a tile that they've just played is only tested, and so is drawing the bars.

The rest is only tested: the odds between 0% and 100%, how the partners weigh a word and how well they guess, dealing, the word list, the applause, the puppet's motions, and all that the page shows and does. Tests turn the music on, but nobody has listened to it.

## How the partners think
There are only 12,870 possible racks, so the public board keeps, for each hand, every rack that's still possible and its odds. After a move it asks of each rack, "Would a partner holding this have done that?" The racks that would are what the cards add up, and the words that they'd have aimed for are what the others take the move to mean. Since you needn't play as a partner would, a rack of yours that disagrees only loses weight. A partner then aims for the word with the best mix of length, chance of being finished, and agreement with the other two. It knows that a tile is played once, so a letter that a word needs twice has to come from two hands. It may still aim for a word such as SORROW, since a hand that has used its O can hesitate and leave the second to another.

## The code
All of it is in site/src.

| Part | Files |
|-|-|
| The rules, with their claims | rack, words, seat, board, scene, partner, prospect, hunch, hints |
| What's worked out from them | review, narration |
| Choreography | pose, motion, gestures |
| State | game, replay, animation, career, music |
| The stage | stage, theater, puppet, props, keepsakes |
| The rest of the page | app, masthead, guides, program, notes, desk, prompt_book, curtain_call, replay_desk, open_rack |

It uses Stet's look, dialog, tooltips, icons and data_table. It leaves out widgets/shortcuts, since the keys are the tiles on the rack and not a list of commands, and widgets/tabs, since the row of words above the stage already picks a word in the replay.
