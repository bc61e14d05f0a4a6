# Reviews

## 2027-01-09, at 0917b4e
**No bug was found.** All of this was tried on the built page in Chromium, with phones emulated.

- **60 whole scenes,** with random picks, corrections, blanks, hesitations and reloads, were checked against a referee written apart from the program. It checked the applause, the requests, the encore, the thinking times, the cards' certain figures and every turn of the replay. The deals included 0, -1, 2^53 + 1 and both ends of a 64-bit number.
- **Doing it twice:** double clicks and taps on each opening word of deal 1, also for a few words on a processor slowed six times, and double clicks on "New scene" and "Back to the curtain call". Keys were pressed while each dialog was open.
- **Saved scenes:** cut short, empty, altered and deeply nested ones, storage that's full or blocked, two tabs, Back and Forward, and links with a bad deal.
- **Small screens:** the offer to correct after the last of 29 words for S, at seven sizes, and the replay's width from 320 to 1280.

### For the owner to decide
None of these is counted as a bug, since README.md allows it or it could fairly be wanted. Each was seen, and could hurt a player. The worst is first.

1. **Should Back be able to replace a newer scene?** Open `/?deal=1`, pick BLOOM, and open `/?deal=2` in the same tab while Ines is thinking. Hesitate, and wait for PE. Press Back, wait five seconds, and press Forward: the page shows PE. Reload, and it shows deal 1 at BLO. Deal 2 is lost without a word, though the player made no move in deal 1 after it. Two tabs lose a scene in the same way, as the owner has accepted, but this takes only one.
2. **Should "New scene" ask first on a link's untouched deal?** Play deal 1 to BLO, open `/?deal=2`, and press "New scene". It doesn't ask, and the kept scene at BLO is gone, though the link alone would have left it.
3. **Should a tap that's just too late for "Go on" play a letter?** At 390 by 800 in deal 1, finish BLOOM, and tap where "Go on" was just after the pause ends by itself. That plays H for HALO. The word can be corrected, but the letter can't be taken back.
4. **Should the words move after an opening?** At 390 by 800 in deal 1, tap BLOOM, and tap the same spot 0.55 seconds later. The opening is now BOND, and the page says so. A second tap within 0.4 seconds is ignored.
5. **Should the page warn as soon as a scene can't be saved?** In deal 1, tap BEAM, and have storage fill up before Ines moves. Play goes on to BLO with no warning. A reload goes back to B, and the opening can be corrected again although Ines had answered: BLOOM then earns 20. A notice does appear once a new gesture or best score can't be saved.
6. **Should a link with a bad deal say so?** `/?deal=1.`, as copied from the end of a sentence, silently opens the kept scene. The player may take it for the deal that was shared.

## 2027-01-09, a second review, at 47d03b9
**One bug was found, in the layout on narrow phones.** None was found in the rules, the applause or the replay. This review looked where the first didn't, on the built page in Chromium, with phones emulated. Other fonts will change the widths a little.

### The bug: on a narrow phone, the blank's button pushes Hesitate off the screen and takes its place
- **Input.** On a touch screen of 320 by 700, open `/?deal=1` and tap BLOOM. While Otto is thinking, note where Hesitate is. At BLO, tap there.
- **The right answer.** Hesitate stays on the screen, the tap hesitates, and the blank is kept. README.md says that you may hesitate whenever you like, and on a phone that button is the only way to.
- **What the page did.** "Blank as O" appeared where Hesitate had been, so the tap spent the only blank, which can't be undone. Hesitate had moved from 224–299 pixels across to 298–373, so only its H showed unless the page was dragged sideways.
- **Other widths.** At 344 the same tap spends the blank too. At 360 it hesitates, but the button is cut off and the page scrolls sideways. In random play, Hesitate ran off the screen on 18 of the 39 turns that offered a blank at 360, on 10 of 47 at 375, and on none of 33 at 390.

### What else was tried
- **The hints,** on 978 turns of 40 random scenes at four sizes. The words on offer, their bars, tags and repeat marks, and the playable tiles were checked against a separate model, and 79 of those turns against a freshly loaded page. The cards' odds between 0% and 100% were compared with the racks in the replay, and came true about as often as they said.
- **The keyboard:** Tab and Enter, every printable key, keys with Ctrl, Alt or Meta, keys after the focused button goes, and the replay's slider and table.
- **The best score and the gestures,** after Back, with a frozen second tab, after restarting the browser, and with their saved text damaged.
- **The surroundings:** a hidden tab, "Share this deal" over plain HTTP, a link with other parameters, phones held sideways, large text, high contrast and reduced motion.
- **The stage and the music:** a picture of each gesture, and the level of the notes while an arrow key is held in the replay, which doesn't clip.
- **Speed.** An eight-word scene reloads in 0.5 seconds, or 3 on a processor slowed six times. One with 1,000 corrections comes back in under a second.

### For the owner to decide
Each was seen, and could hurt a player, but nothing promises otherwise. The worst is first.

1. **Should the page fit a phone that's held sideways?** At 844 by 390, the stage alone is taller than the screen. In deal 1, scroll down to the words and tap BLOOM. The letters so far and the puppet's gesture are then out of sight, and so is the stage in a replay.
2. **Should it work in high contrast?** With forced colors on a light theme, tap BEAM in deal 1. In the list of words, BEAM turns cream on white and can't be read. The other words' bars and the cards' gauges aren't drawn, though the figures are.
3. **Should it work with large text?** Set the browser's font size to 24, in a window 1024 wide. The desk covers P, R, S, T and W on the partners' cards. At 1280 wide they're clear.
4. **Should there be a quicker way to correct an opening by keyboard?** In deal 7, pick SETTLE. Typing S then does nothing, and SWOOP is 29 presses of Tab away, with three seconds to get there.
5. **Should a crash lose moves without a word?** README.md allows it. In deal 1, tap BEAM, hesitate at BLO, and kill the browser eight seconds after BLOOM is finished. The page comes back at BLO with no applause, and the rose is no longer among the gestures performed.
