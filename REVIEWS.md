# Reviews

## 2027-01-09, of ac9410d

I played the built page in Chromium, by mouse, keys and emulated touch, in windows from 320 to 1280 wide. I finished all eight sitters by *Put it there*, and played about 1,100 random steps on three guests with a second tab watching, checking Undo, Redo, reloads, best scores, letting go and *Push together*. I also tried damaged and repeated links, removing and bringing back guests, *Replace* and its Undo, keys in dialogs and with Caps Lock, double clicks, the focus ring, an odd name, 14 objects, and a gallery of 200 faces, which opens in under 3 seconds. No proved rule failed.

### Bugs

**1. *Bring back* doesn't show the old table of a guest that's being played again, and the next move erases that table.**

- **Input:** Finish Ada, save the face as "Vera", and press *Play* in the gallery. Finish Vera by six rounds of H and Shift+H, for 100%. Press her *Remove*. While its notice shows, press *Gallery*, *Play* on Vera, and then *Bring back*. Now click the vase on the shelf.
- **Right answer:** After *Bring back*, all six objects are on the table, at 100%, and the click only selects the vase. Rule 13 says that *Bring back* restores a guest whole, and README.md says of this very case that it "gets its old name, place and table back".
- **What it did:** The table stayed bare, with "Your best is 100%", though the finished table was in storage. Clicking Vera's card didn't show it either. The click on the vase then saved a table with just the vase, with no warning. Undo gave a bare table, and so did a reload after that, so the finished table was lost. The best score was kept.
- It's the same if her link is pasted in place of *Play*. If it's another tab that plays her again, that tab does show the old table. As a page test, these steps break the tested claim in session.stet that the table is the one that's saved.

**2. On a large phone held sideways, *Hint*'s notice covers *Put it there*.** This one is small.

- **Input:** Open a link to finished Ada on a touch screen of 932 by 430. Scroll down 90 pixels, so that the whole table and both buttons are in sight. Tap *Hint*, and then *Put it there*.
- **Right answer:** The vase goes to its place (rule 18). README.md says that on a phone, notices stay clear of these buttons.
- **What it did:** The notice came over both buttons and took the tap, so the vase stayed on the shelf. The player has to dismiss it, scroll or wait, in every round.

### For the owner to decide

- **Should *Hint* point out a spare that spoils the face?** Finish The Queen, and drag her spare cup into the head, to (162, 143). The likeness falls from 97% to 82%, and *Hint* is off, as if nothing were left to do. With the cup at (150, 130) it covers the eye, so there's no score, and *Hint* is still off. Rule 21 allows this, but a stuck player gets no more help.
- **Should notices cover the table on an upright phone?** On a touch screen of 360 by 740, *Hint* and *Put it there* are below the first screen, even with a short name and six objects. Once you've scrolled to them, notices lie over the top of the table. At a tap a second on a guest of finished Ada, two of them wholly hid the shoe's gold outline, and one still spoke of the scissors.
- **Should *Bring back* ever replace newer work unasked?** As README.md says, the old table wins. Two objects that I'd set out in another tab since the removal went back on the shelf. And if a finished guest is removed, played again and removed again, two notices look alike. Pressing the older and then the newer leaves the bare table, and the finished one is lost.
