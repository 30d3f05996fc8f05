# The Face Between Things

A puzzle in a web page, where the picture is the gap between the pieces. Push vases, keys and teapots together until the empty space that they enclose is somebody's profile. Then reverse the colors, and the gap steps forward as a face.

- **Sitters** has eight profiles to match, and under them your guests. Drag objects from the shelf, slide them, and turn them by the knob. While the gap leaks, orange beads show the way out. *Push together* shuts small cracks, and *Hint* outlines a good place for one object. An object that's let go near that place clicks into it, unless that would cost you something (rule 6), and *Put it there* makes the move for you. Any closed ring is scored.
- **Free mode** has newly generated objects and no target. Enclose a gap, and drag the eye into it.
- **Gallery** has the faces that you've saved, to reopen or download. *Play* sets one as a puzzle, called a guest, and *Copy link* sends that to a friend. Faces are kept in your browser, with your guests, tables and best scores.

Tabs that are open on the same table show the same thing. When one changes it, the others follow, and forget their steps to undo.

It works by mouse, touch or keys, which *How to play* lists. Tab stops only on the controls and the table, and a ring shows which has the focus.

    stet run --watch    # serves it at http://127.0.0.1:8080, and needs Node 22.15 or later
    stet prove          # proves the claims
    stet test           # runs the tests, and needs Chromium for those of the page
    stet release        # writes the site to site/dist

It's written in Stet, whose pages are experimental. This one has been tried only in Chromium.

## The rules

The table is 300 by 300 cells, and an object covers every cell that any part of it reaches. So two objects can touch, as the rules see it, with a hairline still showing between them. That isn't a leak. It's usually about 1 cell wide, and can be just under 2.83, which is the diagonal of two cells that meet at a corner. That's about 6 pixels in a laptop's window of 1280 by 800, and 9 on the largest table. Empty cells connect by their sides, and not by their corners. The table's edge is the outside, and isn't a wall.

1. Objects never overlap.
2. Each object is used at most once.
3. Only one gap is scored, which is the one that the eye is in, and only when it's fully enclosed.
4. The score is the area that the gap and the target share, out of the area that either covers, rounded down. Stars come at 75%, 85% and 93%.
5. If the gap leaks, the page shows a route from the eye through the leak to the outside.
6. Letting go of an object never opens a closed gap, never lowers the likeness that was showing, and moves no other object. The object clicks into its hinted place if that's near and free, or else clings to objects that it nearly touches. While the gap is closed, it does either only if the gap stays closed with at least the same likeness, and otherwise it stays where it was held. The same goes for a click into place after a key, a button or the wheel. Free mode has no likeness, so there, if the gap is closed as you let go, the object stays exactly where it was held, whether it was slid, turned or dragged from the shelf. In free mode it clings only if the gap leaks or the eye is covered. The player's own move can still open the gap or lower the likeness.
7. *Push together* changes the table only if the gap was open and ends up closed. It keeps every object, carries no object's middle more than 16 cells, and turns none more than 16 degrees. If moving one object by one cell, straight up, down, left or right, would close the gap, it makes one such move and nothing else. It takes the one with the best likeness, or in free mode the largest gap, and ties go either way. Any other leak is pushed from all sides, which may move several objects, cost likeness or be refused.
8. Opening a face never replaces unsaved work unless you choose *Replace*. Work is unsaved if free mode's table has an object on it, and no face now in the gallery has just those objects, in those places and at those angles, with the same eye. The shelf doesn't count, and nor does a face that the browser has so far failed to keep. It's always free mode's table as it stands that counts, even if you came from Sitters or built it in another tab. *Open* then asks first, naming the face, and otherwise asks nothing. *Keep my table* has the focus. That, Escape or any other way out leaves you in the gallery, and changes no table and no step to undo. After *Replace*, one Undo brings the old table back.

Each move is saved as it's made, and a drag when it's let go. A likeness counts toward the best once it's saved. A browser that's killed can lose its latest saves. An object can be turned during a drag. Any other key that applies takes the drag back first, and an arrow, Escape or Undo moves nothing more.

### Guests

A guest is a saved face that's been set as a puzzle, by *Play* or by a link. It plays as a sitter does, under rules 1 to 7, with its own table, best score and stars.

9. A guest's target is exactly the face's gap, holes and all, and its eye is fixed where it was saved. Its table starts bare, and its shelf has just the objects that were on the face's table, in the usual order.
10. An object's hinted place is where it lay in the face. One that has no cell side by side with the gap is a spare, and has none.
11. Every guest can be finished. With each object in its hinted place and the spares on the shelf, the likeness is exactly 100%.
12. Faces with the same objects out, in the same places, at the same angles and with the same eye, are one guest. It keeps its first name, its table and its best score.
13. Guests are listed under the sitters, oldest first, and *Next sitter* goes on from Mr. Punch through them. Deleting a face leaves its guest. *Remove* removes the guest, and any tab that's playing it goes to Ada. *Bring back* restores it whole, in its old place.
14. A link is the page's address, "#", and at most 1,000 ASCII letters, digits, hyphens and underscores. It holds the puzzle and its name, and no progress, and always opens as the very same puzzle. Opening or pasting it does what *Play* does, and the puzzle then leaves the address. However many links load together, each tab plays its own, and every tab comes to list them all in the same order.
15. A link is refused, and nothing that's saved changes, if it's cut short or has a character changed, or if the page couldn't have saved its face: the objects overlap, are off the table or share a kind, the gap isn't closed, or the name is blank or over 40 characters. *Play* and *Copy link* refuse a saved face that no longer closes, and say why.
16. Playing, opening or removing a guest never changes another table, another best score or the gallery.

Some smaller things that you might notice:

- A reload, or coming back from free mode, returns to the guest that was played last, as it does to a sitter. But a tab that opened a link returns to that link's guest, until you choose somebody else there. *Bring back* doesn't change who is being played.
- If a removed guest is played again before you press *Bring back*, there's still only one. It gets its old name and place back, and the better of the two best scores. It gets its old table too, unless that's bare. That shows at once in every tab that's playing the guest, and if the tab where you pressed is one, one Undo there gives the table that it replaced.
- Anything after the "#" is taken for a link, and one that's refused leaves the address too. A link's checksum shows damage, and not who made it, so a forged link opens if its puzzle is whole.
- A name's characters are counted as Unicode code points. A guest's link has the guest's name, and a face's link has the face's.
- A saved face is played as its picture shows it, so an object that no longer fits on its table is left out. A guest that no longer closes stays listed, to be removed, and says why it can't be played.

### Hints, and Put it there

17. *Put it there*, or Shift+H, is on just while *Hint*'s gold outline is showing, so not while the colors are reversed. Sitters and guests have it, and free mode doesn't.
18. A press puts the outlined object exactly in its hinted place, at that angle, from the shelf or from wherever it lies, even if another has been selected since. The outline goes, that object is selected, and the next hint waits for *Hint*.
19. Objects never overlap, so any that covers a cell of that place goes back on the shelf, and the card names it until the next move or hint. Nothing else moves, and an object that's in its own hinted place is never in the way.
20. It's the player's own move, so it may open the gap or lower the likeness. It's saved at once, its likeness counts toward the best, and one Undo brings back the whole table as it was.
21. Pressing *Hint* and *Put it there* by turns ends with *Hint* off, after at most one round for each object. A spare that's in no object's way stays where it is, even inside the gap.
22. What *Hint* and *Put it there* say is on the card, above the buttons, where it covers nothing and a screen reader announces it. *Hint*'s words name only the object that's outlined now, and go when the outline does.
23. When every object that has a hinted place is in it, and a spare covers any cell of the gap that those objects alone enclose, the card says "Try it without the cup." It names every such spare, in the shelf's order, for sitters and guests alike. Nothing moves by itself.

On a narrow screen, a guest's name is above the table too, and notices come at the top, where they don't cover the card's buttons.

### What's proved

The proofs are about the rules' own functions, which work on cells and on the records that get saved. None says that the page never crashes, that the browser keeps a record, or that the screen shows the table that's in it. Where something is "checked on every call", the page tests it each time, and gives up that step if the test fails.

**The objects**

- No cell is ever covered by two objects, even during a drag or after loading a saved table (board.stet).
- Every object on the table is one of the shelf's, and none is out twice (board.stet, tabletop.stet).
- A place counts as free for an object just if all of it would be on the table, and it would overlap no other. The cells that an object covers are always worked out for where it lies now (piece.stet, footprint.stet, board.stet).
- Sliding, turning, setting down and putting back affect only that one object, and sliding and turning never lose it or change it into another. A slide keeps its angle. A turn either changes nothing, or reaches the angle that was asked for and ends within 14 cells each way of where it began (moves.stet, tabletop.stet).

**The gap and its score**

- A gap that's called closed is one connected, empty space that has the eye in it and nothing but objects around it, and no route leads out of it (gap.stet, verdict.stet).
- A gap that's said to leak comes with a route to draw. Its straight stretches run from the eye to the table's edge, cross no covered cell, and don't slip between two that meet at a corner. That's true of the line's middle, and its beads may overhang an object (leak.stet, sight.stet, verdict.stet).
- Only a closed gap has a score, and that's the figure in rule 4, with its stars. It's 100% just if the gap is exactly the target (verdict.stet, likeness.stet).
- There's a face to show in reversed colors just when the gap is closed, and its outline is traced from the very gap that's scored (portrait.stet). The tracing is only tested.

**What the page adds to a move**

- Clicking into place and clinging never open a closed gap or lower its likeness. That's checked on every call, and the check is proved to refuse nothing else when there's a target (settle.stet).
- With no target, as in free mode, letting go while the gap is closed leaves every object where it is (settle.stet, tabletop.stet).
- Clicking and clinging move no other object, and never lose this one or change it into another. Once the page has found that its hinted place is near, an object does click if that place is free and rule 6 allows it. Otherwise it ends within 6 cells each way and 6 degrees of where it was held (settle.stet, snug.stet).
- *Push together* keeps every object, and leaves the table alone if the gap is closed or the eye is covered. That the gap ends up closed and that nothing has gone over 16 cells or 16 degrees are checked on every call, by checks that are proved right (snug.stet).
- If one object's move of one cell would shut a leak, *Push together* makes just one such move, and no other such move has a better likeness, or with no target a larger gap (crack.stet, snug.stet).

**Put it there**

- The object ends exactly in the place that it's given. Any object that it would overlap goes to the shelf, and the others and the eye are as they were (board.stet, tabletop.stet).
- *Hint* chooses an object that has a hinted place and isn't in it, and runs out just when there's no such object (advice.stet).
- Putting that object there takes no other out of its hinted place. So if you press only *Hint* and *Put it there*, by turns, none is hinted twice (advice.stet). That needs the hinted places to fit on the table together, which for the sitters is only tested.
- The spares to try without are just those that cover a cell of the given gap, in the shelf's order, and there are none until every hinted object is in its place (advice.stet). That the page gives it the gap of the hinted objects alone, and the words, are only tested.

**Saving**

- Any table can be rebuilt from its record, with every object and the eye just as they were. Undo, Escape, a reload and the gallery all rest on that. If a record has been tampered with, an object goes back on the shelf only if it's off the table or overlaps one that's already been set out (tabletop.stet).
- Saving a sitter's table never lowers a best score or changes another sitter's table (progress.stet).
- A sitter or a guest is given its saved table if that has the right objects and eye, and never otherwise (progress.stet, guest_book.stet).
- The check for unsaved work passes a table only if it's bare, or one of the faces has its eye and every one of its objects as it lies. It always passes a bare table, or a face just as it was saved (unsaved.stet).
- A face is never opened unless that check has passed, or you've been asked a question and said yes (app.stet).

**Guests and links**

- Apart from its name, a face is accepted as a guest just if its objects are of different kinds and in the shelf's order, all are on the table with no overlap, and its gap is closed. The target is that gap, and the eye is the face's. An object's hinted place is where it lay, and it has one just if it has a cell side by side with the gap (guest.stet).
- Every guest scores exactly 100% with each object in its hinted place and the spares on the shelf (guest.stet).
- Adding a guest, saving its table, removing it or bringing it back changes no other guest. Saving its table never lowers its best score, or revives it once it's been removed (guest_book.stet).
- A new guest has a bare table and no score. Adding one that's still listed keeps its name, its place in the list, its table and its best score. The list has each guest once, in the order of those places (guest_book.stet).
- *Bring back* restores a guest's record as it was when it was removed, apart from a better score since, and a newer table if the old one is bare. It never puts a bare table in place of one that has objects on it (guest_book.stet). That every tab then shows that table, and the step to undo, are only tested.
- A link that the page has written reads back as the same puzzle and name, and after the "#" it has only letters, digits, hyphens and underscores. It's refused if it's cut short, or has any one byte changed (link.stet, seal.stet). The limit of 1,000 characters is checked on every call, and that the largest puzzle is within it is only tested.

### What's only tested

- That an outline is turned into the right cells, for objects and for targets, that a generated object is in one piece, and that a face's outline goes round the gap's cells.
- That an object does slide, turn, land or cling where there's room, and which poses are near enough to click. The proofs would allow one that never moved.
- That a route has few bends and takes a roomy way out, and the names of the objects on either side of a leak.
- That every sitter can be finished for three stars, and that *Push together* shuts a roughly built ring, or a small crack with spare objects lying about. The proofs would allow it to refuse any leak that a move of one cell wouldn't shut.
- That a sitter or a guest is always played with its own objects and eye, which the page tests check as they go, by a tested claim (session.stet).
- That the table is always the one that's saved, except during a drag, which is a tested claim there too, and that a tab follows what another has saved. If two save the same guest, the sitters or free mode at the same moment, one move can be lost.
- That tabs which open, play, remove or bring back different guests at the same moment keep each other's work, and that guests saved by an earlier version are kept. The tests imitate a browser's delay between tabs.
- That the handlers pass the rules the right object, target and score, and follow rule 6 for each way of moving. playthrough.tests plays at random, and compares what's shown and saved with a plain reading of rules 1 to 4.
- That *Put it there* is on just while the outline shows, is given the outlined object and its place, selects it, is saved at once and is one step to undo.
- That a guest's name and its table are in sight on an upright phone, and that rule 22 holds in nine windows from 320 to 1280 wide, by mouse or touch. That no frame is drawn round the studio is checked only by eye, in the pictures that looks.tests takes.
- That *Open* checks free mode's present table against the gallery's present faces, that the shelf makes no difference, and that a table with only some of a face's objects is unsaved. The question's words, and what each answer does, are only tested too.
- That a saved face's objects are picked out and put in the shelf's order, which is what makes two faces one guest, and which names are allowed.
- That a guest's objects can be dragged to their hinted places, that a new guest comes last, and that each tab leaves a guest that's removed.
- That playing, opening or removing a guest leaves the sitters, free mode and the gallery alone, that a refused link saves nothing, and all that's done with the address and the clipboard.
- Undo's history, the saved text, the gallery, *New objects*, and all that the page shows, including the route and the face as they're painted.

## The code

The rules are plain functions in site/src, from grid.stet up to verdict.stet and settle.stet, and the page changes the table only through tabletop.stet. objects/ generates the fourteen kinds of object from recipes. guest.stet makes a puzzle of a face, guest_book.stet is what's saved of the guests, guest_store.stet keeps each of those under its own key, and link.stet is a link's format. session.stet, hand.stet, commands.stet, rooms.stet, gallery.stet, guests.stet and sharing.stet have the page's state, paint/ draws on the canvases, and views/ has the markup.

The sitters' objects are in answers.stet. They come from tools/fitter, which searches recipes and poses for a ring that fits a profile. Run it again after changing a profile or a kind of object:

    stet build tools/fitter/main.stet && tmp/main --sitter ada --seed 2

Saved tables, faces, guests and links hold recipes, so changing how a kind is generated can open a crack in them. old_saves.tests has one saved object of each kind, one saved table and one link, to notice that.

The page uses Stet's look, tabs, dialog, toasts, tooltips, shortcuts, icons and undo. It leaves extra/gestures, which pans and zooms a whole picture and has no turning, and extra/sortable, since objects are dragged from the shelf onto a canvas and not into an order. The guests are a plain list of cards in a fixed order, and not a table.
