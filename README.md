# Down Is Where You Read

A word puzzle in fourteen houses, whose rooms disagree about which way is down. Read a word and it vanishes, and its room then falls the way that you read. Get the sleeping cat's basket out of the front door.

    stet run --watch    # serves the page at http://127.0.0.1:8080
    stet prove          # proves the rules
    stet test           # runs the tests, many of them in Chromium

Drag along a word in any of four directions, or tap its first letter and then its last. While you hold one, dots show where the basket would go. Slide back to the first letter to cancel. On a keyboard, the arrows move, Space marks each end of a word, Escape cancels, Z undoes, R restarts and H gives a hint.

The page is written in Stet, whose pages are experimental. It has only been tried in Chromium.

## The rules

These are proved, for any house:

- No two pieces ever share a square, and none is ever inside a wall or a stair.
- A line is accepted exactly when it's an unbroken run of three or more blocks that the word lookup finds. The lookup itself is only tested.
- A word turns the room of its first letter the way that it was read, and turns no other room.
- The word's blocks vanish, and nothing else does. The cat is never lost.
- Each move is one square long, and goes the way of the room that it starts in.
- The piece that's picked to fall next is the highest of those that are ready, and then the leftmost.
- No piece moves on from its first repeated square, and no other piece is left in midair.
- Every turn ends.

The proofs share a few small definitions with the code, and those are only tested: which way each direction points, which square is below another, which square comes first, and which squares are solid.

These are only tested, too:

- Every house starts at rest, and can be solved in the number of words that it states but no fewer.
- A stack falls together, and the order in which pieces are listed changes nothing.
- The solver and the hints, dragging, tapping and keys, Undo, saved progress, and what's drawn.

The tests check the Sound button, but nobody has listened to the sounds.

## What the brief left open

- The front door opens only for the cat. A block rests on it, and may be in the way.
- The basket falls, competes and gets caught circling just as a block does.
- Going back and forth between two rooms counts as circling. A caught piece is free again on the next turn.
- A word may cross a doorway, and may be part of a longer run of blocks.
- The list has about 3,200 common words, most of them short. It isn't a whole dictionary, and you can search it under Rules.
- Every house is open from the start. The browser keeps your fewest words for each, the house that's open and the sound setting. A reload starts that house again.

## The code

In site/src, rules/ has the game and its claims, picture/ draws the canvas, and levels.stet has the houses. game.stet holds the state, and app.stet puts the views together. The floor plans were drawn by hand, and most of the letters were placed by a search that isn't part of this project. If you add a word or change a house, levels.tests checks the houses again.

The page uses Stet's look, icons, dialog, shortcuts and extra/undo. It leaves out:

- toasts, since its messages describe the house as it stands and shouldn't fade;
- tooltips, since every button has a label;
- combobox, since nothing is picked from the word list;
- extra/gestures, since the house doesn't pan or zoom.
