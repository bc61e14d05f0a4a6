# Three Hands, One Puppet
This is a word game for one person and two silent computer partners, Ines and Otto. The three of you take turns adding a letter from hidden racks, and each finished word lets a marionette perform a gesture. After the scene, a replay shows what each of you was hoping for at every turn.

It's a web page made of HTML and SVG, written in Stet. Stet's pages are experimental, and this one has been tried only in Chromium.

    stet run --watch     # serves the game at http://127.0.0.1:8080
    stet test            # takes about six minutes
    stet test --scripts  # also checks forced colors, and that no proof rests on an assumption
    stet prove
    stet release         # writes the site to site/dist

You need Stet and node 22.15 or later to run it. The tests also need Chromium, either on the PATH as `chromium` or named by `CHROME_PATH`.

## Play one word
1. Open http://127.0.0.1:8080/?deal=1. Your rack is ABGILNPR, and the audience asks you for the moon, the rose and the rain.
2. Pick BLOOM, in the row for B. That plays your B, and your partners see only the letter.
3. Wait while Ines plays L and Otto plays O. The word is now BLO, and you have no O.
4. Press Hesitate. Ines plays O, Otto plays M, and the puppet stoops to smell a rose.

BLOOM earns 20 applause. Its five letters count double because it's the word that you meant, and it earns 10 more because the audience asked for the rose.

## The rules
### The deal
The list has 168 words, made from sixteen letters. A rack is eight different letters. Nobody draws during a word, and the racks are filled again after each one.

The audience asks you for three different gestures, and your partners never know which. The 220 sets of three are numbered from 0 in dictionary order, going by the Word list's order of gestures. A deal gets the set at its remainder by 220, which is never negative.

### Your turn
Pick the word that you mean, and its next letter is played if you hold it. Your partners see only the letter. You can also type a letter to pick its tile, and press Esc to put it back.

Your hope is the word that you last picked, for as long as it's within reach, or else the only word that's left. It's forgotten when the word ends.

You may hesitate whenever you like, by the button or by pressing `.`. Three hesitations in a row drop the word, which still counts as one of the scene's words.

### Your partners' turns
A partner decides from its own rack and the public play alone. It hesitates only when none of its letters can continue a listed word. Ines thinks for three seconds after your opening, which is a word's first letter, and all other thinking takes 1.4 seconds.

### What a word earns
A finished word earns one applause for each letter, and double if it's the word first meant, which is the one that its opening was played for. A word that the scene has had already earns just one, and a dropped word earns nothing. The page says at once whether a finished word was the one first meant, even for a repeat.

The first finished word with a requested gesture meets that request, whoever opened or finished it. It earns 10 more applause, which is never doubled, and one blank.

Play pauses after each word. The pause ends by itself, or when you press "Go on".

### The hints
- The words come in a row for each letter. A row's first word is the one that your partners would think likeliest, though they may lack its letters or prefer another. An empty board shows three words to a row.
- A word that would meet an open request is tagged with its gesture, and the Word list marks that gesture. Tagged words come straight after a row's first word.
- A partner's card shows how likely they are to hold each letter now, going by their choices and hesitations.
- The bar under a letter is the chance that the hand due to play it still holds it when its turn comes, if nobody hesitates. So it's empty if the word has the same hand play the same letter earlier, as with the last E of EASE. A letter that comes twice but falls to different hands keeps both bars. The bars ignore the blanks in your hand.

### Blanks
You start with one blank. On your turn, if the word has begun and your hope's next letter isn't on your rack, a button or `?` plays a blank as that letter. Picking a word never spends one. A blank counts as its letter, but it's apart from your eight tiles, so you draw nothing for it. Unused blanks earn nothing, and end with the scene.

Your partners see that it's a blank, so they learn that you lack the letter. They take it to mean what a partner would mean by that letter if it had no other to play. They have no blanks, and don't know how many you have.

### Correcting your opening
When you've opened a word and Ines hasn't answered, picking another word with that letter corrects your opening. Meanwhile the page says which word you've opened for, and that you can correct it. The last such pick becomes the word first meant, so it's the one that earns double, and the one that the page and the curtain call say you meant.

A correction costs nothing, plays no letter, and doesn't lengthen Ines's thinking. It changes none of your partners' moves or hopes, and no draw. It works on any word that you open, the encore included. Once Ines has moved, even by hesitating, a pick changes your hope but not the word first meant. The same goes for any pick in a word that a partner opened.

### The end of a scene
A scene is seven words. Meeting all three requests within them earns an encore, which is announced as soon as the third is met. The encore is an eighth word, played and scored like any other, and there's never a ninth. The curtain call, the best score and the replay wait for it.

The curtain call's verdict changes at 35, 50, 65 and 80 applause. The browser keeps your best score and the gestures that you've seen.

### The replay
The replay shows the hopes, the racks, the requests and your blanks as they stood just before each move. The arrow keys step through it.

It's never revised. If you corrected an opening, that turn shows the word that you hoped for as you played it, and Ines's answer says what you had corrected it to. A hope that you never picked is in the record too, since the page showed it as your hope at the time. When you had none, the replay says that you had no word in mind.

### Leaving a scene and coming back
- The browser keeps one scene, up to date after every move and every pick. Opening the page with no deal in its address brings it back, and a partner who was thinking goes on to move. A scene that's over comes back at its curtain call, with its whole replay. A lifted tile, the pause after a word and the place in the replay don't come back.
- A correction survives a reload. If Ines hasn't moved, you can still make one, and her three seconds start again.
- A link such as `/?deal=1` always starts that deal from the beginning. It replaces the kept scene only at your first move, which also takes the deal out of the address. Any other scene is kept as soon as it's dealt.
- "New scene" is at the top of the page during a scene. Once a move has been made it asks first, and meanwhile no key plays a move, though a partner who was thinking still does. At the curtain call it acts at once.
- Two tabs each play their own scene, but the browser keeps only the one that changed last. So reloading the other tab brings up that one, and loses its own.
- A scene that can't be brought back exactly is replaced by a new one, and a sentence says so until your first move. That happens if it's unreadable, or if this version of the page would give it other racks, moves, hopes or requests. Your best score and gestures stay.
- If the browser won't save, play goes on. A link's deal then stays in the address, so a reload starts it again. Without a link, a reload brings back whatever was last saved. A browser that crashes may also lose its last minute of saves.

### Scenes that earlier versions kept
A scene that was kept before there were requests ends under the rules that it began with, even if no move was made in it. It has no requests, blanks or encore, and its verdict changes at 25, 38, 50 and 62. The next scene has today's rules, and so does a link to its deal.

In a scene that was kept before there were corrections, the picks that you had made stay changes of hope, so no word's applause changes. You can correct an opening in it from then on, even if it has no requests.

### Stray taps
For 0.7 seconds after your opening, and after a pause ends in either way, a tap or click on your panel does nothing. That covers its words, tiles and buttons, and the curtain call that replaces them. Such a tap isn't acted on later, even if your finger stays down until the time is up.

The keyboard works at once, including Enter and Space on a button, and so do the buttons at the top of the page. The 0.7 seconds add nothing to a pause or to anyone's thinking.

### Small screens and high contrast
- From 320 pixels wide, your hope, the blank's button and Hesitate all fit across the screen. The blank's button appears beside Hesitate, which keeps the place on the panel that it had while Otto thought.
- On a phone that's held sideways, the whole stage is always in sight. It stays on the left, above the requests, while your panel, the cards and the scene's words scroll on the right. Any window that's wider than it's high, and at most 1100 by 540, has that layout.
- With the browser's forced colors on, words, tiles, bars and gauges are drawn in your theme's colors, so a bar's color no longer says whose hand it is. A picked word or tile is highlighted, and a tile that you can't play has a dashed edge. The stage keeps its own colors.

## Limits
- Back can resume an older scene, which is then the one that's kept.
- "New scene" on a link's untouched deal doesn't ask, though it replaces the kept scene.
- A scene that can't be saved gives no warning.
- A link with a bad deal opens the kept scene.
- Very large text can cover the cards.
- Correcting an opening by keyboard takes Tab, to reach the word.

## What's proved and what's tested
### What's proved
These hold for every deal and every way of playing.
- **Partners can't peek.** A partner's move and hope depend only on its own rack and the public board, which follows from the moves alone. It hesitates just when it has no letter that fits, and it always comes to a decision unless memory or stack runs out.
- **The page can't peek.** Until the scene is over, it's kept from the partners' racks and hopes, and is told only whether a finished word was the one first meant. Then it gets the whole record.
- **Moves are fair.** Each letter is from its player's rack or is a blank of yours, and continues their recorded hope. A played tile leaves its rack and joins the word. No other tile moves until the word ends, which it does as soon as it's a listed one, or at the third hesitation in a row. Each word begins with eight different letters on every rack, including those that weren't played.
- **A scene keeps the rules above** for your hope, for when you can play a blank and how many you get, and for the number of words. Nobody moves once it's over.
- **Each word earns what the rules say,** and the total counts it once. A scene's three requests differ and never change, and each pays once, for the first word that meets it. They change no draw.
- **You can correct your own opening, and only until Ines answers it.** That changes only your hope and the word first meant, and no later draw. Only one word can earn an opening's double.
- **A card at 0% or 100% is never wrong,** and nor is a full or empty bar if nobody hesitates. Any other bar has its card's figure. Unless a move ends the word, the letter that it played goes to 0% for that hand, and so does every letter that would have fitted where a partner hesitated. Bringing tagged words forward keeps a row's first word, and loses none.
- **The record is never revised.** Each move adds one turn, with the hopes, racks, requests, blanks and any correction from just before it. Each hope was within reach, and a partner always has one.
- **A kept scene comes back the same in every part,** if the same version of the page reads it. Whatever the kept text says, only a scene that could have been played from its deal comes back.

### Where the proofs stop
- They're about the rules, and not about what the page draws or says, what a click or a key does, how long anyone thinks, or when the page saves.
- They're about one scene as it goes forward. If a reload brings back an older save, you can play the later moves differently, and even correct an opening that Ines had answered.
- They cover every method of `Scene`, even one that's added later. They don't cover a page that swaps one scene for another, or a plain function in scene.stet or its parts that goes around the methods. They wouldn't stop a programmer from adding a way to read the racks, and they leave out the fingerprint, which goes only to the browser's storage.
- Apart from a partner's decision, they're about calls that return, so they don't rule out a panic. Some indexes and sums are checked as the page runs, and so is that a tile can be drawn, that a finished word has a gesture, and that its opening was played for some word. `stet check -v` lists those checks.

### What's only tested
- **The other rules are only tested.** They include whose turn it is, that a pick plays its letter, the word list and each word's gesture, which tiles and requests a deal gets, and that the tiles are those it gave before there were requests. They also include the verdict, the best score, how the partners weigh a word and read a letter or a blank, the odds between 0% and 100%, the order of a row, and that an altered scene is refused. There's no later version of the page to try, so kept steps are altered in its place.
- **So is all that the page shows and does.** The replay is compared with the record at every turn of four scenes, and the cards with the board through two. Three pairs of deals that differ in the partners' tiles are played side by side for two words or so, to see that the page gives nothing away. One scene is reloaded after every move from its first word's end, and in another every button on the panel is clicked after each opening and pause.
- **The layout is measured** at sizes from 320 to 1280 wide, upright and sideways, with emulated phones whose fonts aren't a real one's. test/forced_colors.mjs reads the pixels of ten screens in forced colors.
- **The music is only turned on and off.** Its level was measured by hand in Chromium, and nobody has listened to it.

## The code
All of it is in site/src.

| Job | Files |
|-|-|
| The rules, with their claims | rack, words, seat, draws, board, requests, record, review, and scene with a part for each of its rules in scene/ |
| The partners and the hints | partner, prospect, hunch, hints |
| Writing a scene down, and bringing it back | history, fingerprint, saving |
| Running a scene | game, player, pace, stray_taps |
| Other state | replay, animation, career, music |
| The sentences | narration |
| Choreography | pose, motion, gestures |
| The stage | stage, theater, puppet, props, keepsakes |
| Your panel | panel, scene_panel, prompt_book, curtain_call, replay_panel |
| The rest of the page | app, masthead, guides, program, tally, card, open_rack |
| What the tests share | helpers.tests, kept_scenes.tests |

Some spec functions and test referees, such as `earned_at`, `was_opened_for`, `Scene.allows`, `fits` and the wording in replay_panel.tests, look like copies of the code that they check. Keep them apart from it, so that one slip can't change both.

The page uses Stet's look, dialog, icons and data_table. It leaves out storage.slot for the scene, since a slot follows other tabs and each has to play its own. It leaves out widgets/tooltips, since an open tooltip wouldn't follow a card's figures as they change. It has no use for widgets/shortcuts, since the keys are the tiles on the rack and not a list of commands, or for widgets/tabs, since the row of words above the stage already picks a word in the replay.

### How the partners think
There are only 12,870 possible racks, so the public board keeps, for each hand, every rack that's still possible and its odds. After a move it asks of each rack, "Would a partner holding this have done that?" The racks that would are what the cards add up, and the words that they'd have aimed for are what the others take the move to mean. Since you needn't play as a partner would, a rack of yours that disagrees only loses weight, and a letter that no partner would have chosen is taken to mean what a partner would mean by it if it had no other.

A partner then aims for the word with the best mix of length, chance of being finished, and agreement with the other two. It knows that a tile is played once, so a letter that a word needs twice has to come from two hands. It may still aim for a word such as SORROW, since a hand that has used its O can hesitate and leave the second to another.

### How a scene is kept
The browser keeps the deal, which rules it's under, the picks, corrections and moves in order, and a 64-bit fingerprint of every rack, hope, move, correction and request. The page takes those steps again as it loads, which for seven words adds about 0.7 seconds in Chromium on a desktop. It accepts the result only if the fingerprint is the same. So a change to the word list, the draws, the requests or how the partners think will lose most kept scenes.
