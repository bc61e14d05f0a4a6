# Three Hands, One Puppet
A word game for one person and two silent computer partners, Ines and Otto. The three of you take turns adding a letter from hidden racks, and each finished word lets a marionette perform a gesture. The audience asks you, and you alone, for three of those gestures. After seven words, or eight if you earn an encore, a replay shows what each of you was hoping for at every turn.

It's a web page made of HTML and SVG, written in Stet. Stet's pages are experimental, and this one has been tried only in Chromium.

    stet run --watch     # serves it at http://127.0.0.1:8080
    stet test
    stet test --scripts  # also checks forced colors, and that no proof rests on an assumption
    stet prove
    stet release         # writes the site to site/dist

## How to play
Pick the word that you mean, and its next letter is played. Your partners see only the letter. The words come in a row for each letter, and a row's first word is the one that your partners would think likeliest, though they may lack its letters or prefer another. Their cards show how likely they are to hold each letter, going by their choices and hesitations. You can also type a letter to pick its tile, press Esc to put it back, press `?` to play a blank, and press `.` to hesitate. The arrow keys step through the replay.

Under each letter of a word is a bar: the chance that the hand due to play that letter still holds it when its turn comes, if nobody hesitates. Nobody draws during a word, so the bar is empty if the word has the same hand play the same letter earlier, as with the last E of EASE. A letter that comes twice but falls to different hands keeps both bars. The cards show what the partners hold now.

### Correcting your opening
- **When you've played a word's first letter and Ines hasn't answered it, picking another word with that letter corrects your opening.** It then counts as the word that the letter was played for: it's the one that earns double, and the one that the page and the curtain call say you meant. The last such pick stands. It costs nothing and plays no letter, and it works on any word that you open, the encore included.
- **Ines thinks for three seconds after your opening letter,** and picks don't lengthen that. All other thinking takes 1.4 seconds. Meanwhile the page says which word you've opened for, and that you can correct it. A tap or click can't in the first 0.7 seconds (see Stray taps).
- **Once Ines has moved, even by hesitating, a pick changes only your hope.** So does any pick in a word that a partner opened.
- **Your partners see only the letter,** so a correction changes none of their moves or hopes, and no draw.
- **The replay isn't revised.** Your opening turn shows the word that you hoped for as you played it, and Ines's answer says what you had corrected it to.
- **A correction survives a reload.** If Ines hasn't moved, you can still make one, and her three seconds start again.
- **In a scene that was kept before there were corrections,** the picks that you had made stay changes of hope, so no word's applause changes. You can correct an opening in it from then on, even if it has no requests.

### Requests, blanks and the encore
- **The audience asks you for three different gestures,** and your partners never know which. The 220 sets of three are numbered from 0 in dictionary order, going by the Word list's order of gestures, and a deal gets the set at its remainder by 220, which is never negative.
- **The first finished word with a requested gesture meets that request,** whoever opened or finished it. It earns 10 more applause, never doubled, and one blank.
- **A word that would meet an open request is tagged with its gesture,** and the Word list marks that gesture. A row keeps its first word, and its tagged words come next. An empty board still shows three words to a row.
- **You start with one blank.** On your turn, if the word has begun and your hope's next letter isn't on your rack, a button or `?` plays a blank as that letter. Picking a word never spends one. It counts as that letter, but it's apart from your eight tiles, so you draw nothing for it, and the bars ignore the blanks in your hand. Unused blanks earn nothing, and end with the scene.
- **Your partners see that it's a blank,** so they learn that you lack the letter. They take it to mean what a partner would mean by that letter if it had no other to play. They have none, and don't know how many you have.
- **Meeting all three requests within seven words earns an encore:** an eighth word, played and scored like any other. It's announced as soon as the third is met. The curtain call, the best score and the replay wait for it, and there's never a ninth.
- **The verdicts** change at 35, 50, 65 and 80 applause.
- **The replay** shows the requests and your blanks as they stood just before each move.

### Stray taps
- **For 0.7 seconds after a pause ends, by itself or by "Go on", and for 0.7 seconds after your opening letter, a tap or click on your panel does nothing.** That covers its words, tiles and buttons, and the curtain call that replaces it. Such a tap isn't acted on later, even if your finger stays down until the time is up.
- **The keyboard works at once,** including Enter and Space on a button, and so do the buttons at the top of the page. The 0.7 seconds add nothing to a pause or to anyone's thinking.

### Small screens and high contrast
- **From 320 pixels wide, your hope, the blank's button and Hesitate all fit across the screen.** The blank's button appears beside Hesitate, which keeps the place on the panel that it had while Otto thought.
- **On a phone that's held sideways, the whole stage is always in sight.** It stays on the left, above the requests, while your panel, the cards and the scene's words scroll on the right. That's the layout of any window that's wider than it's high, and at most 1100 by 540.
- **With the browser's forced colors on,** words, tiles, bars and gauges are drawn in your theme's colors, so a bar's color no longer says whose hand it is. A picked word or tile is highlighted, and a tile that you can't play has a dashed edge. The stage keeps its own colors.

### What the brief left open
- The list has 168 words, made from sixteen letters. A rack is eight different letters, and is filled again after each word.
- A word earns one applause for each letter, and double if it's the word that its first letter was played for, or that you corrected it to. A word that the scene has had already earns one. The page says at once whether a finished word was the one first meant, even for a repeat.
- You may hesitate whenever you like. Three hesitations in a row drop the word, and it counts as one of the scene's words.
- Your hope is the word that you last picked, for as long as it's within reach, or else the only word that's left. That goes in the record too, though you never picked it, since the page showed it as your hope at the time. It's forgotten when the word ends. When you have none, the replay says that you had no word in mind.
- The browser keeps your best score and the gestures that you've seen.

## Coming back to a scene
- **The browser keeps one scene,** up to date after every move and every pick of a word. Opening the page with no deal in its address brings it back, and a partner who was thinking goes on to move. A scene that's over comes back at its curtain call, with its whole replay. A lifted tile, the pause after a word and the place in the replay don't come back.
- **A scene that was kept before there were requests** comes back and ends under the rules that it began with: no requests, blanks or encore, and verdicts that change at 25, 38, 50 and 62. That holds even if no move was made in it. The next scene has the new rules, and so does a link to its deal.
- **A link** such as `/?deal=1` always starts that deal from the beginning. It replaces the kept scene only at your first move, which also takes the deal out of the address. Any other scene is kept as soon as it's dealt.
- **"New scene"** is at the top of the page during a scene. Once a move has been made it asks first, and meanwhile no key plays a move, though a partner who was thinking still does. At the curtain call it acts at once.
- **Two tabs** each play their own scene, but the browser keeps only the one that changed last. So reloading the other tab brings up that one, and loses its own.
- **A scene that can't be brought back exactly,** because it's unreadable or because this version of the page would give it other racks, moves, hopes or requests, is replaced by a new one. A sentence says so until your first move. Your best score and gestures stay.
- **If the browser won't save,** play goes on. A link's deal then stays in the address, so a reload starts it again. Without a link, a reload brings back whatever was last saved. A browser that crashes may also lose its last minute of saves.

What's kept is the deal, which rules it's under, the picks, corrections and moves in order, and a 64-bit fingerprint of every rack, hope, move, correction and request. The requests that are met and the blanks in hand follow from those. The page takes those steps again as it opens, which for seven words adds about 0.7 s in Chromium on a desktop, and accepts the result only if its fingerprint is the same. So a change to the word list, the draws, the requests or how the partners think will lose most kept scenes.

## Limits
- **Back can resume an older scene,** which is then the one that's kept.
- **"New scene" on a link's untouched deal doesn't ask,** though it replaces the kept scene.
- **A scene that can't be saved gives no warning.**
- **A link with a bad deal opens the kept scene.**
- **Very large text can cover the cards.**
- **Correcting an opening by keyboard takes Tab,** to reach the word.

## The rules that it keeps
### What's proved, and where each proof stops
These are proved for every deal and every way of playing. Two gaps apply to all of them:
- **The proofs are about the rules, and not the screen.** What the page draws and says, what a click or a key does, how long anyone thinks, and when the page saves are only tested.
- **They're about one scene as it goes forward.** If a reload brings back an older save, as it can when the browser won't save or another tab has saved, the moves since then are undone. You can then play them differently, and even correct an opening that Ines had answered.

**Your partners**
- **Partners decide from their own racks and the public play alone.** The other racks, the undrawn tiles, your hope, your corrections, your requests and the blanks in your hand make no difference to a partner's move or hope.
- **The public board holds nothing private.** It begins the same in every deal, and follows from the moves alone.
- **A partner hesitates when none of its letters can continue a listed word, and only then.** It always comes to a decision, unless the browser runs out of memory or stack.
- **A scene keeps the partners' racks and hopes from the page until it's over,** encore included. Until then, all that it tells of their hopes is whether a finished word was the one first meant. After that it gives out the whole record. The proof leaves out the fingerprint, which goes only to the browser's storage, and wouldn't stop a programmer from adding another way to read them.

**Letters and words**
- **Every letter comes from its player's rack, or is a blank of yours,** and continues the listed word that's recorded as their hope.
- **A played tile leaves its rack and joins the end of the word.** No other tile moves until the word ends, which it does as soon as it's a listed word, or at the third hesitation in a row.
- **Every word begins with eight different letters on each rack,** including the tiles that weren't played. Which tiles are drawn is only tested.
- **Your hope is the last word that you picked, while it's within reach.** Otherwise it's the only word that's left, or else none. The end of a word clears it. On your turn a pick also plays the word's next letter if you hold it, which is only tested.
- **A scene is over after seven words, or after eight if those seven met all three requests.** Nobody moves after that.

**Applause and corrections**
- **A word earns one for each letter, double if it's the one first meant, and just one if it's a repeat.** It earns 10 more if it met a request, and a dropped word earns nothing. The total counts each word once. The verdict and your best score are only tested.
- **You can correct an opening just when your first letter of a word is the latest move,** to any listed word that begins with that letter. That makes it your hope and the word that you opened for. It changes nothing else, and no later draw.
- **Only one word can earn the double for an opening.** If you opened, it's your last correction before Ines answered, or else the word that you played the letter for. Nothing changes which after her answer, or after a partner's opening letter.

**Requests and blanks**
- **Each request pays once,** on the turn that first finishes a word with its gesture. A scene's requests are three different gestures, and never change. Which three a deal gets, and which gesture a word has, are only tested.
- **The requests change no draw.** The same deal and moves give the same tiles with requests as without. That they're also the tiles that the page gave before there were requests is only tested.
- **You can play a blank just when you have one, it's your turn, the word has begun, and you lack your hope's next letter.** It takes no tile from your rack, and a partner never plays one.
- **You get one blank, and one more for each request that's met,** and never play more than that. A scene without requests has none.

**Hints**
- **A partner's card is never wrong when it's certain.** A letter at 0% isn't on that rack, and one at 100% is. The odds in between are only tested.
- **The cards show what a move gave away,** unless it ended the word. A tile that was just played is at 0%, and after a hesitation so is every letter that would have fitted. In the same way, your partners rule out a letter that you've played a blank as.
- **A full or empty bar is never wrong, if nobody hesitates.** The hand will have the tile under a full bar, and won't under an empty one. A bar is empty if the word will have used that tile up, and otherwise has the figure from your rack or that partner's card.
- **Bringing tagged words forward loses none from a row, and keeps its first.** The order of the rest is only tested.

**The replay and reloading**
- **Intentions are recorded at the time, and never revised.** Each move adds one turn to the record, with all three hopes and racks, the requests, your blanks and any correction from just before it. Nothing changes or removes an earlier turn. Each hope was a listed word that was still within reach, and a partner always has one.
- **A saved scene reads back the same in every part,** at any point in it and however often, so long as the same version of the page reads it.
- **Whatever the saved text says, only a scene that could have been played from its deal comes back,** so it keeps all of these rules. That an altered scene, or one that a later version would play differently, is refused is only tested.

For a programmer: what's proved about how a scene changes covers every method of `Scene`, even one that's added later. It doesn't cover a page that swaps one scene for another, or a plain function in scene.stet that goes around the methods. For such a function, the test of the replay is enough. Apart from a partner's decision, the proofs are about calls that return, so they don't rule out a panic. None has to assume that the code in a claim returns, and test/nothing_assumed.sh fails if one comes to.

### What's only tested
- **The replay** is compared with the record at every turn of four scenes, one with an encore, as it runs, going backward, and after jumps. That covers its sentences, thoughts, racks, requests, blanks, corrections and table.
- **The page gives nothing away.** Three pairs of deals, in which you have the same tiles and requests and the partners' tiles differ, are played side by side for two words or so. The text is compared after every move. Each element's class, style, transform and labels are compared once a round, at the end of each word, and after a reload. Another test looks for racks, hopes and the replay between the seventh word and the encore.
- **The figures on the cards** are compared with the board after every move of two scenes.
- **A row's first word** is compared with what the partners then take its letter to mean, in four scenes and after each first letter.
- **Reloading the page.** One scene is reloaded after every move from its first word's end, and compared with one that never is. Links, two tabs, "New scene", a kept scene that's damaged and a browser that won't save each have tests. So do scenes that the page kept before there were requests, finished or not, and before there were corrections. There's no later version of the page to try, so kept steps are altered in its place.
- **The layout** is measured at 390 by 800 for what's on the first screen, the rows and the cards' figures. At 360 and 390 by 700, the offer to correct is checked to be in sight after a tap in the last row. Hesitate's place and its row are measured at eight widths from 320 to 1280, through two words of two scenes. The stage is checked to be in sight at eight sideways sizes, from the first pick to the replay. All of that is with emulated phones, whose fonts aren't a real one's.
- **Stray taps.** Every button on the panel is clicked at both ends of the 0.7 seconds, after each opening and pause of one scene, and the page's text and the kept scene are compared. Touch, a held press and the keyboard each have tests.
- **Forced colors.** test/forced_colors.mjs reads the pixels of ten screens, in Chromium's light and dark themes. Each letter of a word or a tile needs a contrast of 4.5, and each bar and gauge has to be as full as it is in color.
- Whose turn it is, what the partners take a blank to mean, the odds between 0% and 100%, how the partners weigh a word and how well they guess, the word list, the puppet's motions, and all else that the page shows and does. Tests turn the music on and off, but can't hear it. Its level was measured by hand in Chromium, and nobody has listened to it.

### What's checked as it runs
Some indexes and sums are, such as the replay's place in the record. So is that a tile can be drawn, that a finished word has a gesture, and that its first letter was played for some word. `stet check -v` lists them.

## How the partners think
There are only 12,870 possible racks, so the public board keeps, for each hand, every rack that's still possible and its odds. After a move it asks of each rack, "Would a partner holding this have done that?" The racks that would are what the cards add up, and the words that they'd have aimed for are what the others take the move to mean. Since you needn't play as a partner would, a rack of yours that disagrees only loses weight, and a letter that no partner would have chosen is taken to mean what a partner would mean by it if it had no other. A partner then aims for the word with the best mix of length, chance of being finished, and agreement with the other two. It knows that a tile is played once, so a letter that a word needs twice has to come from two hands. It may still aim for a word such as SORROW, since a hand that has used its O can hesitate and leave the second to another.

## The code
All of it is in site/src.

| Part | Files |
|-|-|
| The rules, with their claims | rack, words, seat, board, requests, scene, record, partner, prospect, hunch, hints, review |
| Writing a scene down, and bringing it back | history, fingerprint |
| What's said about them | narration |
| Choreography | pose, motion, gestures |
| State | game, replay, animation, career, music |
| The stage | stage, theater, puppet, props, keepsakes |
| The rest of the page | app, masthead, guides, program, tally, notes, panel, desk, prompt_book, curtain_call, replay_desk, open_rack |

It uses Stet's look, dialog, icons and data_table. It leaves out storage.slot for the scene, since a slot follows other tabs and each has to play its own, widgets/tooltips, since an open tooltip wouldn't follow a card's figures as they change, widgets/shortcuts, since the keys are the tiles on the rack and not a list of commands, and widgets/tabs, since the row of words above the stage already picks a word in the replay.
