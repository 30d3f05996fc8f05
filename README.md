# The Face Between Things

A puzzle in a web page, where the picture is the gap between the pieces. Push vases, keys and teapots together until the empty space that they enclose is somebody's profile. Then reverse the colors, and the gap steps forward as a face.

- **Sitters** has eight profiles to match. Drag objects from the shelf, slide them, and turn them by the knob. While the gap leaks, orange beads show the way out. *Push together* shuts small cracks, and *Hint* outlines a good place for one object. An object that's let go near that place clicks into it, unless that would cost you something (rule 6), and any closed ring is scored.
- **Free mode** has newly generated objects and no target. Enclose a gap, and drag the eye into it.
- **Gallery** has the faces that you've saved, to reopen or download. They're kept in your browser, with your tables and best scores.

It works by mouse, touch or keys, which *How to play* lists.

    stet run --watch    # serves it at http://127.0.0.1:8080, and needs Node 22.15 or later
    stet prove          # proves the claims
    stet test           # runs the tests, and needs Chromium for those of the page
    stet release        # writes the site to site/dist

It's written in Stet, whose pages are experimental. This one has been tried only in Chromium.

## The rules

The table is 300 by 300 cells, and an object covers every cell that any part of it reaches. So two objects can touch, as the rules see it, with a hairline still showing between them. Empty cells connect by their sides, and not by their corners. The table's edge is the outside, and isn't a wall.

1. Objects never overlap.
2. Each object is used at most once.
3. Only one gap is scored, which is the one that the eye is in, and only when it's fully enclosed.
4. The score is the area that the gap and the target share, out of the area that either covers, rounded down. Stars come at 75%, 85% and 93%.
5. If the gap leaks, the page shows a route from the eye through the leak to the outside.
6. Letting go of an object never opens a closed gap, never lowers the likeness that was showing, and moves no other object. The object clicks into its hinted place if that's near and free, or else clings to objects that it nearly touches. While the gap is closed, it does either only if the gap stays closed with at least the same likeness, and otherwise it stays where it was held. The same goes for a click into place after a key, a button or the wheel. The player's own move can still open the gap or lower the likeness.

### What's proved

- No cell is ever covered by two objects, even during a drag or after loading a saved table. A placement on the table is refused only if it would break that, and it moves nothing else (board.stet).
- Each place on the shelf has at most one object on the table (board.stet).
- An object's cells are always those that were worked out for its present pose (piece.stet).
- A gap that's called closed is one connected, empty space that has the eye in it and nothing but objects around it, and no route leads out of it. A gap that's said to leak comes with an unbroken route over empty cells between the eye and the edge (gap.stet, verdict.stet).
- Only a closed gap has a score, and that's the figure in rule 4. It's 100% only if the gap is exactly the target (verdict.stet, likeness.stet).
- Recording a table never lowers a best score (progress.stet).
- Clicking into place and clinging never open a closed gap, never lower its likeness, and move no other object (settle.stet). For the first two, each click and cling is tried on a copy of the table and checked on every call, and the check is proved to refuse just those that would cost something.

*Push together* changes the table only if the gap ends up closed, which is checked on every call.

### What's only tested

- That an outline is turned into the right cells, for objects and for targets, and that a generated object is in one piece.
- The route as it's drawn, which is the proved one pulled taut, and the names of the objects on either side of a leak.
- That every sitter can be finished for three stars, and that *Push together* shuts a roughly built ring.
- That an object does click or cling where that costs nothing, and that the page follows rule 6 for each way of moving one.
- Sliding, turning, undo, saving, the gallery, and all that the page shows.

## The code

The rules are plain functions in site/src, from grid.stet up to verdict.stet and settle.stet. objects/ generates the fourteen kinds of object from recipes. session.stet, hand.stet, commands.stet, rooms.stet and gallery.stet have the page's state, paint/ draws on the canvases, and views/ has the markup.

The sitters' objects are in answers.stet. They come from tools/fitter, which searches recipes and poses for a ring that fits a profile. Run it again after changing a profile or a kind of object:

    stet build tools/fitter/main.stet && tmp/main --sitter ada --seed 2

Saved tables and faces hold recipes, so changing how a kind is generated can open a crack in them.

The page uses Stet's look, tabs, dialog, toasts, tooltips, shortcuts, icons and undo. It leaves extra/gestures, which pans and zooms a whole picture and has no turning, and extra/sortable, since objects are dragged from the shelf onto a canvas and not into an order.
