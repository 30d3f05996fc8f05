# The Face Between Things

This is a puzzle in a web page, where the picture is the gap between the pieces. You push vases, keys and teapots together until the empty space that they enclose is somebody's profile. Then you reverse the colors, and the gap steps forward as a face.

## The words

- The **table** is the square that you play on. Objects wait on the **shelf** until you set them out.
- A **sitter** is one of the eight people whose profiles come with the game. The profile is drawn on the table as a dashed line, and is the **target**.
- The **eye** is a mark on the table, and the **gap** is the empty space that it's in. The gap is **closed** if objects enclose it, and **leaks** if it reaches the table's edge. A closed gap's score is its **likeness** to the target.
- The **card** is the panel beside the table. It says who you're playing and how the gap stands, and has the buttons that help you.
- Each puzzle has an **answer**, which gives objects their **hinted places**. A **spare** is an object that the answer doesn't need.
- **Free mode** has newly generated objects and no target, and you can drag the eye into any gap.
- A **face** is a closed gap that you've saved in the **gallery**, where you can open it again or download a picture.
- A **guest** is a face that's been set as a puzzle, by *Play* in the gallery or by a **link** from a friend. *Copy link* makes one.

## Run it, and finish a first face

You need Stet, and Node 22.15 or later. Stet's pages are experimental, and this one has been tried only in Chromium.

    stet run --watch

1. Open http://127.0.0.1:8080. On a first visit the sitter is Ada, and four of her six objects are already in place. Orange beads show where the gap leaks.
2. Press *Hint*. The card says "The gold outline is a place for the goblet." Press *Put it there*, and the goblet goes there.
3. Press *Hint* and *Put it there* again, for the teapot. The card now says "The gap is closed.", with a likeness of 97% and three stars.
4. Press *Reverse the colors* to see her face, and *Save face* to keep it.

To do it yourself, drag objects from the shelf, slide them, and turn them by the round knob. *Push together* shuts small cracks. The page works by mouse, touch or keys, which *How to play* lists.

    stet prove      # proves the claims
    stet test       # runs the tests, and needs Chromium for those of the page
    stet release    # writes the site to site/dist

## The rules

### What must always hold

1. Objects never overlap, and each is used at most once.
2. Only the gap that the eye is in is scored, and only when it's closed. If it leaks, the page shows a route from the eye through the leak to the outside.
3. The likeness is the area that the gap and the target share, out of the area that either covers, rounded down. Stars come at 75%, 85% and 93%.
4. Letting go of an object never opens a closed gap, never lowers the likeness that was showing, and moves no other object. Your own move can still open the gap or lower the likeness.
5. *Push together* changes the table only if the gap was open and ends up closed. It keeps every object, carries no object's middle more than 16 cells, and turns none more than 16 degrees.
6. Opening a face never replaces unsaved work unless you choose *Replace*.
7. Every guest can be finished. With each object in its hinted place and the spares on the shelf, the likeness is exactly 100%.
8. A link always opens as the very same puzzle, and one that's refused changes nothing that's saved.
9. Playing, opening or removing a guest never changes another table, another best score or the gallery.

### The table

The table is 300 by 300 cells, and its edge is the outside, not a wall. Empty cells connect by their sides, and not by their corners.

An object covers every cell that any part of it reaches, so two objects can touch with a hairline still showing between them. That isn't a leak. It's usually about 1 cell wide, and always under 2.83, which is about 6 pixels in a window of 1280 by 800, and 9 on the largest table.

**When you let go of an object,** it settles:

- It clicks into its hinted place if that's near and free, or else it clings to objects that it nearly touches. It can click after a key, a button or the wheel too.
- It never does either where that would break rule 4. If it can do neither, it stays where it was held.
- In free mode, which has no likeness to go by, it stays exactly where it was held whenever the gap is closed.

You can turn an object during a drag. Any other key that applies takes the drag back first, and an arrow, Escape or Undo moves nothing more.

***Push together*** first looks for one object that would close the gap by moving one cell up, down, left or right. If there is one, it makes just the best such move, by likeness or in free mode by the gap's size, and ties go either way. Any other leak is pushed from all sides, which may move several objects, cost likeness or be refused.

The Tab key stops only on the controls and the table, and a ring shows which has the focus. On a narrow screen, a guest's name is above the table too, and notices come at the top, clear of the card's buttons.

### Hints

- *Hint* draws a gold outline at one object's hinted place, and the card names that object for just as long as the outline shows. Reversed colors hide the outline. Free mode has no hints.
- *Put it there*, or Shift+H, is on just while the outline shows. It puts that object exactly in its place and selects it, wherever it was and whatever was selected. The outline goes, and the next waits for *Hint*.
- That's your own move, and one step to undo. Any object that covers a cell of the place goes back on the shelf, and nothing else moves. An object in its own hinted place is never in the way.
- The card names what went back on the shelf. Those words go at the next move, Undo, Redo or *Hint*, at a click on any object's place on the shelf, and when the table is replaced or reloaded. They stay if you only click an object on the table.
- Pressing the two buttons by turns ends with *Hint* off, after at most one round for each object.
- A spare that's in no object's way stays where it is. But once every hinted object is in its place, the card names each spare that covers any of the gap that those alone enclose, in the shelf's order, as in "Try it without the cup."
- What *Hint* and *Put it there* say is above the card's buttons, where it covers nothing and a screen reader announces it.

### Saving

- Your faces, guests, tables and best scores are kept in your browser. Each move is saved as it's made, and a drag when it's let go. A likeness counts toward the best once it's saved. A browser that's killed can lose its latest saves.
- Tabs that are open on the same table show the same thing. When one changes it, the others follow, and forget their steps to undo. If two save the same guest, the sitters or free mode at the same moment, one move can be lost.
- A reload, or coming back from free mode, returns to the sitter or guest that was played last. But a tab that opened a link returns to that link's guest, until you choose somebody else there.
- Work is unsaved if free mode's table has an object on it, and no face now in the gallery has just those objects, in those places and at those angles, with the same eye. The shelf doesn't count, and nor does a face that the browser has so far failed to keep. It's that table as it stands that counts, even if you came from Sitters or built it in another tab.
- *Open* asks first just if there's unsaved work, and names the face. *Keep my table* has the focus. That, Escape or any other way out leaves you in the gallery, and changes no table and no step to undo. After *Replace*, one Undo brings the old table back.

### Guests

- A guest plays as a sitter does, with its own table, best score and stars. Its target is exactly the face's gap, holes and all, and its eye is fixed where it was saved.
- Its table starts bare, and its shelf has just the objects that were on the face's table, in the usual order. An object's hinted place is where it lay, unless it has no cell side by side with the gap, which makes it a spare.
- A face is played as its picture shows it, so an object that no longer fits on its table is left out. If it no longer closes, *Play* and *Copy link* refuse it, and say why. A guest that no longer closes says so too, and stays listed to be removed.
- Faces with the same objects out, in the same places, at the same angles and with the same eye, are one guest. It keeps its first name, its table and its best score.
- Guests are listed under the sitters, oldest first, and *Next sitter* goes on from Mr. Punch through them. Deleting a face leaves its guest.
- *Remove* removes a guest, and any tab that's playing it goes to Ada. *Bring back* restores its name, its place in the list, its table and its best score, and doesn't change who is being played.
- If the guest has been played again before *Bring back*, there's still only one. It keeps the better score, and keeps its newer table only if the old one is bare. Every tab that's playing it shows the result at once. If the tab where you pressed is one, one Undo there gives the table that was replaced.

### Links

- A link is the page's address, "#", and at most 1,000 ASCII letters, digits, hyphens and underscores. It holds the puzzle and the name of the face or guest that it was copied from, and no progress.
- Opening or pasting one does what *Play* does. Anything after the "#" is taken for a link, and leaves the address whether or not it opens.
- However many links load together, each tab plays its own, and every tab comes to list them all in the same order.
- A link is refused if it's cut short or has a character changed. It's also refused if its objects overlap, are off the table or share a kind, if its gap isn't closed, or if its name is blank or over 40 Unicode code points. Its checksum shows damage, and not who made it, so a forged link opens if its puzzle is whole.

## What's proved

The proofs are about the rules' own functions, which work on cells and on records. None says that the page never crashes, that the browser keeps a record, or that the screen shows it. Where something is "checked on every call", the page tests it each time, and gives up that step if the test fails.

- **Objects.** Rule 1 holds, even during a drag or after loading a table. Sliding, turning, setting down or putting back an object affects no other. A place counts as free just if the object would be on the table there and overlap no other (board.stet, moves.stet, tabletop.stet).
- **The gap.** One that's called closed is a single enclosed space around the eye. Only that has a score, which is the one in rule 3, and only that is given a face to show. The route of a leak runs from the eye to the edge, and its middle crosses no object (verdict.stet, likeness.stet, leak.stet, portrait.stet).
- **Letting go.** It moves no other object, and the rest of rule 4 is checked on every call. An object clicks into a free place that's been found near, if rule 4 allows, and otherwise stays within 6 cells each way and 6 degrees. With no target, a closed gap is left exactly as it is (settle.stet).
- ***Push together*.** It keeps every object, leaves a closed gap or a covered eye alone, and makes just the best move of one cell if any would do. The rest of rule 5 is checked on every call (crack.stet, snug.stet).
- **Hints.** *Hint* chooses an object that's out of its place, and runs out just when there's none. *Put it there* moves that object and shelves just those in its way, so none is hinted twice, provided that the hinted places fit together. The spares that are named are just those that cover a given gap once the rest are in place (advice.stet, tabletop.stet).
- **Saving.** Any table comes back whole from its record. Saving a sitter's or a guest's table never lowers a best score or changes another's table, and each gets its saved table just if that has the right objects and eye (tabletop.stet, progress.stet, guest_book.stet).
- **Unsaved work.** A face is opened only after the check for it has passed, or you've said yes to a question. That check passes only a table that's bare, or whose eye and objects are all in one face (app.stet, unsaved.stet).
- **Guests.** Rule 7 holds. Apart from its name, a face is accepted just if its objects are of different kinds and in order, fit on the table and close the gap. It then gives the target, eye and hinted places described above. In the list of guests that the page has in memory, changing one changes no other, and *Bring back* gives the record described above, and never a bare table in place of one with objects (guest.stet, guest_book.stet).
- **Links.** One that the page has written reads back as the same puzzle and name, and is refused if it's cut short or has any one byte changed. Its limit of 1,000 characters is checked on every call (link.stet, seal.stet).

## What's only tested

- Shapes are only tested: which cells an object or a target covers, the tracing of a face, and how direct a leak's route is.
- The tests show that an object does slide, turn or cling where there's room, that it clicks when it's near enough, and that *Push together* shuts cracks wider than one cell. The proofs would allow an object that never moved.
- They show that every sitter's hinted places fit together for three stars, and that the largest puzzle fits in a link.
- They show which faces count as one guest, which names are allowed, and that a table with only some of a face's objects is unsaved.
- They check that the page gives the rules the right table, object, target and gap. playthrough.tests plays at random, and compares the page with a plain reading of rules 1 to 3.
- All that's done with the browser is only tested: saving, old saves, following other tabs, the address and the clipboard. That includes rule 9 as a whole, and that a refused link saves nothing. The tests imitate a browser's delay between tabs.
- Undo, the gallery, and all that the page shows and says are only tested, some of it in windows from 320 to 1280 wide. That no focus ring is drawn round the whole game is checked only by eye, in the pictures that looks.tests takes.

## The code

It's all in site/src. The tests of x.stet are in x.tests, and page tests share the helpers in player.tests. A test of what one tab does about another's work is in other_tabs.tests.

| Part | Files |
|-|-|
| The rules of the table, as plain functions | grid.stet up to verdict.stet, settle.stet and advice.stet. The page changes the table only through tabletop.stet |
| The objects | objects/ generates the fourteen kinds from recipes, and puzzle.stet deals them out |
| Guests | guest.stet makes a puzzle of a face, and knows it by its *blueprint*, which is the objects that were out and the eye. guest_book.stet lists them, and link.stet is a link's format |
| What's being played | session.stet has the table, overlay.stet says how long a selection, a hint or reversed colors last, and history.stet has Undo |
| What the player does | hand.stet, commands.stet, hints.stet, rooms.stet, gallery.stet, guests.stet and sharing.stet |
| What's stored | saves.stet, with guest_store.stet and guest_keys.stet for the guests. other_tabs.stet follows changes to it |
| What's shown | paint/ draws on the canvases, and views/ has the markup. The card is views/report.stet |

The sitters' answers are in answers.stet. They come from tools/fitter, which searches for a ring of objects that fits a profile. Run it again after changing a profile or a kind of object:

    stet build tools/fitter/main.stet && tmp/main --sitter ada --seed 2

Saved tables, faces, guests and links hold recipes, so changing how a kind is generated can open a crack in them. old_saves.tests keeps examples as fixed text, to notice that.

The page uses Stet's look, tabs, dialog, toasts, tooltips, shortcuts, icons and undo. It leaves extra/gestures, which pans and zooms a whole picture and has no turning, and extra/sortable, since objects are dragged onto a canvas and not into an order. The guests are a plain list in a fixed order, and not a table.
