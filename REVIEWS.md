# Reviews

## 2027-01-09, of ac9410d

I played the built page in Chromium, by mouse, keys and emulated touch, in windows from 320 to 1280 wide. I finished all eight sitters by *Put it there*, and played about 1,100 random steps on three guests with a second tab watching, checking Undo, Redo, reloads, best scores, letting go and *Push together*. I also tried damaged and repeated links, removing and bringing back guests, *Replace* and its Undo, keys in dialogs and with Caps Lock, double clicks, the focus ring, an odd name, 14 objects, and a gallery of 200 faces, which opens in under 3 seconds. No proved rule failed.

### Bugs

**1. *Bring back* doesn't show the old table of a guest that's being played again, and the next move erases that table.**

- **Input:** Finish Ada, save the face as "Vera", and press *Play* in the gallery. Finish Vera by six rounds of H and Shift+H, for 100%. Press her *Remove*. While its notice shows, press *Gallery*, *Play* on Vera, and then *Bring back*. Now click the vase on the shelf.
- **Right answer:** After *Bring back*, all six objects are on the table, at 100%, and the click only selects the vase. Rule 13 says that *Bring back* restores a guest whole, and README.md says of this very case that it "gets its old name, place and table back".
- **What it did:** The table stayed bare, with "Your best is 100%", though the finished table was in storage. Clicking Vera's card didn't show it either. The click on the vase then saved a table with just the vase, with no warning. Undo gave a bare table, and so did a reload after that, so the finished table was lost. The best score was kept.
- It's the same if her link is pasted in place of *Play*. If it's another tab that plays her again, that tab does show the old table. As a page test, these steps break the tested claim in session.stet that the table is the one that's saved.

**2. On a large phone held sideways, *Hint*'s notice covers *Put it there*.** This one is small.

- **Input:** Open a link to finished Ada on a touch screen of 932 by 430. Scroll down 90 pixels, so that the whole table and both buttons are in sight. Tap *Hint*, and then *Put it there*.
- **Right answer:** The vase goes to its place (rule 18). README.md says that on a phone, notices stay clear of these buttons.
- **What it did:** The notice came over both buttons and took the tap, so the vase stayed on the shelf. The player has to dismiss it, scroll or wait, in every round.

### For the owner to decide

- **Should *Hint* point out a spare that spoils the face?** Finish The Queen, and drag her spare cup into the head, to (162, 143). The likeness falls from 97% to 82%, and *Hint* is off, as if nothing were left to do. With the cup at (150, 130) it covers the eye, so there's no score, and *Hint* is still off. Rule 21 allows this, but a stuck player gets no more help.
- **Should notices cover the table on an upright phone?** On a touch screen of 360 by 740, *Hint* and *Put it there* are below the first screen, even with a short name and six objects. Once you've scrolled to them, notices lie over the top of the table. At a tap a second on a guest of finished Ada, two of them wholly hid the shoe's gold outline, and one still spoke of the scissors.
- **Should *Bring back* ever replace newer work unasked?** As README.md says, the old table wins. Two objects that I'd set out in another tab since the removal went back on the shelf. And if a finished guest is removed, played again and removed again, two notices look alike. Pressing the older and then the newer leaves the bare table, and the finished one is lost.

## 2027-01-09, of bdaed4b

This second review looked where the first didn't, so that one's bugs weren't tried again, and the numbers here go on from its. In Chromium, I played about 1,250 random steps in free mode and the gallery, by mouse and emulated touch, with keys, the wheel or a second finger during drags, checking letting go, reloads, *Open* and its Undo. I also tried several links at once, full and blocked storage, a killed browser, a frozen tab, the Back button, deleting six faces and bringing them back, downloads with odd names, and a name typed through an input method. In tests that I didn't commit, I tried 21,000 generated objects, about 900 leaks for the objects that they name, and over 1,000 one-cell cracks for *Push together*. No proved rule failed.

### Bugs

**3. When two links load together, one puzzle is lost, and its tab shows Ada with no warning.**

- **Input:** Save finished Ada as "Vera" and finished Senator as "Otto", and put their links on another site's page, as in an email. In a browser that has nothing saved, Ctrl-click one link, and a second later the other. Have the server take 2 seconds over the page's script, and let it be cached, as on a first visit over a slow connection.
- **Right answer:** One tab plays Vera and the other plays Otto, and both list both guests. Rule 14 says that a link "always opens as the very same puzzle", and rule 16 that opening a guest changes no other table.
- **What it did:** In 8 tries of 8, only one guest was listed or saved. The other link's tab showed the sitter Ada, with no notice, so a friend could take her for the puzzle that was sent. The link had left the address, and a reload showed the other tab's guest. The player has to notice, and find the link again.
- With a fast server it happened in 6 tries of 6 when the links were opened at the same moment, and in none of 7 when they were 50 or 300 ms apart. Of four links opened at once, three were lost. README.md warns only that "one move can be lost" if two tabs save within a few milliseconds.

**4. *Push together* can call a crack of one cell too wide.** This one is small, and rare: I saw it in 1 of 122 such cracks on crowded tables, and in none of 958 with just a sitter's own objects.

- **Input:** In free mode, take the table `crowded(:ada, 2)` from helpers.tests. It's finished Ada with seven more objects out, one of them a cup beside the eye, and its gap is closed. Select the pipe, press the up arrow once, and press *Push together*.
- **Right answer:** The gap closes, as it does with one press of the down arrow. README.md and *How to play* both say that *Push together* shuts small cracks.
- **What it did:** It moved nothing, and said "The leak is too wide to push shut. Bring the objects nearer, or add another."

### For the owner to decide

- **Should *Push together* reshape a whole ring to shut a hairline?** Finish The Undertaker, for 95%, and click his spare shoe and then his telephone on the shelf. Select the bottle, press the right arrow once, and press *Push together*. Seven objects move, by up to about 12 cells, and the likeness is 86%, which is a star fewer. With the spares on the shelf, only the bottle moves, and it's 95%. Rule 7 allows both, and Undo takes it back.
- **Should tables and best scores outlast a crash?** I finished Ada and saved her face, finished Pip and The Queen at 8-second intervals, and killed the browser 5 seconds later. Ada and the gallery were kept, but both later best scores were gone, and the page opened on Ada. README.md says that each move is saved as it's made, though not that the browser keeps it.
- **Should *Push together* show that it's working?** With 14 objects out and one slid 10 cells from the ring, it held up the page for 1.8 seconds, and for 6.7 with the processor slowed four times to stand in for a phone.
- **Should the knob lie on its own object?** In free mode on a touch screen of 360 by 740, push the cup up against the table's top edge. Its knob then covers its middle, so dragging it from there turns it and doesn't slide it. The shoe, the banana and the boot turn too, and the pipe and the telephone don't move at all.
