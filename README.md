# Down Is Where You Read

A word puzzle in fourteen houses and a year's worth of new ones, whose rooms disagree about which way is down. Read a word and it vanishes, and its room then falls the way that you read. Get the sleeping cat's basket out of the front door.

    stet run --watch    # serves the page at http://127.0.0.1:8080
    stet prove          # proves the rules
    stet test           # runs the tests, many of them in Chromium

Drag along a word in any of four directions, or tap its first letter and then its last. While you hold one, dots show where the basket would go. To cancel a drag, slide back to where it began. Sliding back from a second tap is a new drag, so that a stray tap can't spoil one: tap S, hold the R of STAR and slide to S, and RATS is read. On a keyboard, the arrows move, Space marks each end of a word, Escape cancels, Z undoes, R restarts and H gives one hint, however long it's held. While the keyboard's cursor shows, a word follows it and not the mouse. Space and Enter work the house unless the focus is on a button or a dialog is open, so they still work after Undo, Restart or a click. Once the cat is out and the fall is over, Enter goes on. But if you've moved to another button, even during the fall, the focus stays there, and the arrows leave it alone.

In a window of at least 1280 by 590, the house's title and note, the rooms' arrows, the listed words and the buttons are all in view without scrolling.

The page is written in Stet, whose pages are experimental. It has only been tried in Chromium.

## The rules

### New houses

There are 365 each of cottages, villas and mansions, with 3, 4 and 5 rooms, and pars of 3, 4 and 5. A size and a number are the same house for everyone, always, with one exception that's given below.

- Each has one basket, one front door and some stairs. Each room is in one piece, and doorways join them all. With its walls, it's at most 12 squares wide and 11 high.
- It starts at rest, with the cat inside, and with rooms that don't all fall the same way. Its par is the fewest words that get the cat out, and some first word leaves no way out.
- The way out that Hint gives changes the gravity of at least two rooms, and uses a word that can't be read anywhere at the start.
- No two have the same floor plan. Among the first hundred of a size, no word is in more than fifteen of Hint's ways out.
- No position that a player can reach spells a slur or swear word from the list in builder/puzzles.stet, in any direction, even inside a longer run. That's true of the fourteen too. Letters that pass each other during a fall don't count.
- It plays as any house does, and shows your best. "Next house" opens the next number, and 365 ends as house 14 does.
- Houses says how many of each size are solved, and how many have a star. A size's button opens its lowest unsolved number, and is disabled once there's none. Its field takes the digits of a number from 1 to 365, with any spaces around them or zeros in front.
- Houses lists the half-played new houses, and marks those of the fourteen. A house counts as half played if it would open with words listed.

The exception is the 26 houses that could spell such a word, each of which has had one letter changed:

- Cottages 29, 42, 141 and 216
- Villas 14, 33, 88, 113, 147, 237, 249, 287, 298 and 355
- Mansions 21, 83, 125, 134, 167, 180, 224, 267, 309, 312, 326 and 364

A best from before still counts. Words that were kept or sent before may no longer fit.

### Links

- The address names the open house, as `?house=villa-12` or `?house=6`, and adds nothing to the browser's history. Share copies that link and nothing more, or shows it if the browser refuses.
- A link opens its house, with the visitor's own words unless it sends some, and that's then the last house opened. Capitals don't matter.
- An address without a house opens the last one opened. So does one whose house doesn't exist, such as a bare `?house=`, and the page says so until you do something in the house.

### Sent words

- Whenever words are listed, even during a fall or with the cat out, "Send these words" copies Share's link with those words added in order, as in `?house=6&words=tap-6-4-down.loops-5-6-left`. Each has the column and row of its first letter, as the cursor announces them, and its direction. Capitals and zeros in front don't matter.
- That link shows the house square for square as the sender had it, with the words listed. It's at rest, with no fall replayed and no sound. The page says "These words were sent to you." until you do something in the house.
- If the last word gets the cat out, the link shows it out. That earns no score. A win that you finish yourself counts, and so do the sent words in it.
- Looking costs you nothing. Until you read a word, Undo or Restart, the sent words are only in the address, so a reload opens the link afresh, message and all. Your own words for that house are still kept, and you get them back by coming from another house, or by a link without words.
- Once you read a word, Undo or Restart, what's listed is kept in place of your own words for that house, and the address drops the sent ones.
- If the words are empty, badly written, or can't all be read there in order, the link opens as if it had none, and the page says "Those words don't fit this house." until you do something in it. No word can be read after the cat is out.
- Words are ignored in a link that names no house, or one that doesn't exist. No link stops the page from opening.

### Half-played houses

- Each house keeps the words that were read in it, and where. After a reload, or on coming back from another house, it stands as it was left, with those words listed. It's at rest, with no fall replayed and no sound.
- Words that were sent aren't kept until you change them, as said above.
- A word is kept as soon as it's read, even if the page is closed during its fall.
- Undo takes kept words back one at a time, down to the start. What Undo and Restart leave is what's kept. A Restart can't be undone after leaving the house or reloading.
- Kept words count toward the score like any others.
- A house that was left with the cat out opens at its start.
- So does one whose kept words can't all be read there in order, or would get the cat out. That may happen when a house or the list changes, or the saved data is damaged. It costs and earns no score, and the other houses keep their words.
- If two tabs play the same house, the one that changed it last has its words kept.

### Saving

- A win or a word is saved if there's room for it, whatever failed before. That leaves what other tabs have saved for other houses.
- If the browser can't save one, the page says so, each time, and keeps it until it's closed. It's tried again after that tab's next save that works, unless another tab has since saved other words for that house.
- A damaged score is ignored, and costs no other house its best. Scores are told apart by their titles and the commas between them, so any that have lost those are gone. A text that's cut short keeps only the scores before the cut, which may be none.

### Proved

These hold for one turn, in any house:

- A line is accepted exactly when it's an unbroken run of three or more blocks that spell a word on the list.
- The search for words finds every such line, in all four directions, and no other.
- A word turns the room of its first letter the way that it was read, and turns no other room. The floor plan never changes.
- The word, line and room that a turn reports are the ones that were read.
- The word's blocks vanish, and nothing else does. The cat is never lost.
- No two pieces ever share a square, and none is ever inside a wall or a stair. Only the cat can be in the front door.
- Each move is one square long, and goes the way of the room that it starts in.
- A fall goes in beats, and a piece moves at most once in each. Of the pieces that are ready, the highest always moves next, and then the leftmost.
- No two pieces pass through each other.
- Unless it's been caught circling, a piece never waits over an empty square that it could enter, and never loses that square to a piece that comes later in the order.
- No piece moves on from its first repeated square, and no other piece is left in midair.
- A fall is handed to the page as frames: the start, and then the house after each beat. They show every move and end at the final house, and pieces don't overlap in any of them.
- Every turn ends, and none panics.

These hold for choosing a word, unless the code panics:

- Letting go of two or more blocks chooses just the line that's shown, and letting go chooses nothing otherwise.
- If a line of two or more blocks is shown from a tapped letter to the pointer, a press there takes hold of that same line.

These hold for kept words and for a link's words, however damaged they are:

- Reading them again always ends, and never panics.
- They give either the house's start, or the game in which all of them are read in order. They never give just part of it.
- No word is read after the cat is out, and kept words never get it out.
- A game that left the cat in comes back whole from its kept words.
- Any game, won or not, comes back whole from its link's words, with every piece in the same square. This assumes capital letters on the blocks and no negative column or row, which is only tested.

These hold for saving, and for a house's name in a link:

- Saving a house's words replaces the ones under its title, and changes none under any other.
- A win changes no score under any other title. If it took the par or more, the house's best is then the lower of that win and the best before.
- A house's name in a link is read back as that same house, and no name causes a panic.

### Where the proofs stop

All of these are only tested:

- **Reading a word again.** The proofs for kept and sent words take on trust that a word is accepted and played just as it was the first time. One small helper does that, `try_play` in rules/resuming.stet, and it has no claim.
- **Looking up a room's gravity, or a house's saved words or best.** The claims use the same lookups as the code, so they could share a mistake. Directions, reading order, the square below and which squares are solid are shared too, but each has a claim that spells it out.
- **The houses and the word list.** That includes building them from the sketches and words.txt, what a new house is like, and that no two houses share a title.
- **Hints, and each house's par.**
- **Which line is shown for a pointer,** and which reason is given when a line is refused.
- **What's drawn,** and how pieces slide from one frame to the next.
- **When the page saves, and what.** That includes writing to the browser and reading back, that looking at a link leaves your own words alone, and that a sent win earns no score.
- **The address.** That includes getting a house and its words into and out of it, exactly how words are written, which ones are badly written, and that the page opens for any link.
- **The rest of the page,** which chooses what to play and what to show.

### Tested

rules/model.tests is a slow, plain version of the game that shares no code with the rules. The tests compare the two on words, refusals and every beat of every turn, in houses that are made up at random.

They also go to every position that a player can reach in the fourteen houses. There the words and the falls are the model's, and a hint either starts a shortest way out or undoes just enough words. Every house starts at rest, and the model finds the par that it states.

All 1,095 new houses are held to the rules above, one by one, in catalog.tests. The model finds each one's par and a first word that leaves no way out, and agrees on the words and falls at every position that can be reached. It also looks for the rude words at every such position, in all 1,109 houses. A checksum fails if any house changes.

No test times the page. Each new house has at most 400 possible games, which is tested, and keeps a hint quick. By hand, in Chromium, a link opened in under a second, and every mansion opened and gave its first hint in under a tenth. So there's no wait for the page to speak of. With all 1,095 half played, Houses opened in half a second. A link with 100,000 words still opened the page.

For every turn in the fourteen, and in random houses, the replay is sampled 250 times a second. No piece's square is over another's, or over a wall or a stair. That leaves out the tilt of a moving piece, whose outline may brush its neighbor's.

After each event of a page test, five claims in game.stet check that the words played are a chain of real turns, that a selection or a hint lies on blocks, that a marked word follows the cursor, and that any words held for the address are the ones listed. The page doesn't check those as it runs.

Kept words are compared with the model in random houses, with and without damage. In the page they're tried through random mixes of words, Undo, Restart, reloads and visits, and with damaged text, two tabs and a full device. Two tabs also play at random while the device fills and empties, and after each step the change is saved or the page has just said that it isn't. Scores are damaged at random, and cut short at every byte.

Every game that can be played in any of the 1,109 houses is written as a link and read back. In the page, a friend's canvas is compared with the sender's, and links are tried with a win, with bad words, and over the visitor's own words. No test listens for the silence as one opens.

Space and Enter are tried after random keys and clicks around a win.

Dragging, tapping and keys, Undo, saved progress, Houses, links, Share, where the buttons fit, the replay's timing and what's drawn have ordinary tests. So does the rule that the order in which pieces are listed changes nothing. A browser's refusal to copy is faked.

The side panel is measured from 1280 by 590 up, with the longest list of words in each of the fourteen and in each size. That's with the fonts that the tests' machine has.

The tests check the Sound button, but nobody has listened to the sounds.

## What the brief left open

- The front door opens only for the cat. A block rests on it, and may be in the way.
- The basket falls, competes and gets caught circling just as a block does.
- Going back and forth between two rooms counts as circling. A caught piece is free again on the next turn.
- A full ring of pieces, each waiting for the next, stays where it is.
- A word may cross a doorway, and may be part of a longer run of blocks.
- The list has about 3,200 common words, most of them short, such as NUB, MODS, PEE and POO. It isn't a whole dictionary, and you can search it under Rules.
- Every house is open from the start. The browser keeps your fewest words for each, the half-played houses, the house that's open and the sound setting. A browser that's killed can lose its last minute of those.
- A saved score that's under the house's par can't have been earned there, and is ignored. One that's been changed to another possible score can't be told from a real one.

## The code

In site/src, rules/ has the game and its claims, with rules/beats.stet saying what a fall has to look like, and rules/sending.stet how a link writes words. picture/ draws the canvas, levels.stet has the fourteen houses, and catalog.stet names those and the new ones. game.stet holds the state, progress.stet saves it, address.stet keeps the address, and app.stet puts the views together. The fourteen's floor plans were drawn by hand, and most of their letters were placed by a search that isn't part of this project. If you add a word or change a house, levels.tests and catalog.tests check the houses again. proofs/ keeps the proofs that took a long search.

The new houses are in site/src/houses, one to a line, as rules/packing.stet describes. They came from builder/, which isn't part of the page. It draws a plan, plays it with blank blocks, writes words along the way out, and keeps the house if it's a real puzzle that never spells anything rude:

    stet run builder/main.stet -- 4    # prints 365 villas; the mansions take a few minutes

Those files are the houses now, so don't make them again. The builder no longer prints the same ones, since it now refuses more, and one more word on the list would change all that it prints. If a new word gives a house a shortcut, catalog.tests fails, and either the word or that house has to give way.

The page uses Stet's look, icons, dialog, shortcuts, toasts and extra/undo. Only "Link copied." and a failed save are toasts, since the other messages describe the house as it stands and shouldn't fade. It leaves out:

- tooltips, since every button has a label;
- combobox, since nothing is picked from the word list, and a house's number is just typed;
- a storage slot's own saving and notice, except for Sound, since after a failure a slot stops hearing other tabs, and says so only once;
- extra/gestures, since the house doesn't pan or zoom.
