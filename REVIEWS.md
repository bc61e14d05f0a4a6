# Reviews

## 2027-01-09, at 0917b4e
**No bug was found.** All of this was tried on the built page in Chromium, with phones emulated.

- **60 whole scenes,** with random picks, corrections, blanks, hesitations and reloads, were checked against a referee written apart from the program. It checked the applause, the requests, the encore, the thinking times, the cards' certain figures and every turn of the replay. The deals included 0, -1, 2^53 + 1 and both ends of a 64-bit number.
- **Doing it twice:** double clicks and taps on each opening word of deal 1, also for a few words on a processor slowed six times, and double clicks on "New scene" and "Back to the curtain call". Keys were pressed while each dialog was open.
- **Saved scenes:** cut short, empty, altered and deeply nested ones, storage that's full or blocked, two tabs, Back and Forward, and links with a bad deal.
- **Small screens:** the offer to correct after the last of 29 words for S, at seven sizes, and the replay's width from 320 to 1280.

### For the owner to decide
None of these is counted as a bug, since README.md allows it or it could fairly be wanted. Each was seen, and could hurt a player. The worst is first.

1. **Should Back be able to replace a newer scene?** Open `/?deal=1`, pick BLOOM, and open `/?deal=2` in the same tab while Ines is thinking. Hesitate, and wait for PE. Press Back, wait five seconds, and press Forward: the page shows PE. Reload, and it shows deal 1 at BLO. Deal 2 is lost without a word, though the player made no move in deal 1 after it. Two tabs lose a scene in the same way, as the owner has accepted, but this takes only one.
2. **Should "New scene" ask first on a link's untouched deal?** Play deal 1 to BLO, open `/?deal=2`, and press "New scene". It doesn't ask, and the kept scene at BLO is gone, though the link alone would have left it.
3. **Should a tap that's just too late for "Go on" play a letter?** At 390 by 800 in deal 1, finish BLOOM, and tap where "Go on" was just after the pause ends by itself. That plays H for HALO. The word can be corrected, but the letter can't be taken back.
4. **Should the words move after an opening?** At 390 by 800 in deal 1, tap BLOOM, and tap the same spot 0.55 seconds later. The opening is now BOND, and the page says so. A second tap within 0.4 seconds is ignored.
5. **Should the page warn as soon as a scene can't be saved?** In deal 1, tap BEAM, and have storage fill up before Ines moves. Play goes on to BLO with no warning. A reload goes back to B, and the opening can be corrected again although Ines had answered: BLOOM then earns 20. A notice does appear once a new gesture or best score can't be saved.
6. **Should a link with a bad deal say so?** `/?deal=1.`, as copied from the end of a sentence, silently opens the kept scene. The player may take it for the deal that was shared.
