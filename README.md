# Down Is Where You Read

This is a word puzzle for the browser. A cat is asleep in a basket, in a house whose rooms disagree about which way is down. You get the basket out of the front door by reading words among the letter blocks, in as few words as you can. There are fourteen houses to start with, and 1,095 "new houses" to play after them.

## How a turn works

1. **You read a word.** It's a straight, unbroken run of three or more blocks that spells a word on the game's list, going up, down, left or right. It may cross a doorway, and may be part of a longer run.
2. **The word vanishes, and one room turns.** The room of its first letter now falls the way that you read. The other rooms stay as they were.
3. **Everything falls.** The blocks and the basket are the pieces, and each moves a square at a time, the way of the room that it's in. So a piece that goes through a doorway then falls the next room's way. If two want the same square at once, the higher gets it, or else the one on the left.
4. **Circling is stopped.** Rooms can pass a piece round in a circle, or back and forth. That piece is caught at the first square that it reaches twice, and is free again on the next turn. A full ring of pieces, each waiting for the next, stays where it is.

You win when the basket falls through the front door. The door opens only for the cat, so a block rests on it, and may be in the way. A house's *par* is the fewest words that can win it, and a win at par earns a star.

## Run it, and win a first house

You need Stet, and node 22.15 or later. In this folder, run:

    stet run --watch

Then open http://127.0.0.1:8080/?house=1. The cat is at the bottom left, in the Parlor, beside the blocks C, A and T.

1. Drag from the C to the T, and keep holding. The page says "CAT will make the Parlor fall to the right."
2. Let go. The word vanishes, and the basket slides right into the Library. It falls up from there, right across the Attic, and down through the Kitchen to the red door.
3. The page says "Out in 1 word, and still asleep." Press "Next house" to go on.

To do the same on a keyboard, open that address and press Right, Right, Space, Right, Right, Space.

## What's proved, and what's only tested

    stet prove    # proves the claims, for every input
    stet test     # runs the tests, many of them in Chromium

In short, the rules of a turn are proved, and so are parts of choosing, saving and sending words. The houses, the hints and the page itself are only tested.

### Proved

For one turn, in any house:

- A line is accepted exactly when it's an unbroken run of three or more blocks that spell a listed word. The search for words finds every such line, and no other.
- The word's blocks vanish, and nothing else does. Only the room of its first letter turns, the way that it was read, and the floor plan never changes. The turn reports that same word, line and room.
- No two pieces share a square or pass through each other, and none is inside a wall or a stair. Only the cat can be in the front door.
- A fall goes in beats. In each, a piece moves at most one square, the way of the room that it starts in. Of the pieces that are ready, the highest moves next, and then the leftmost.
- Unless it's been caught circling, a piece never waits over an empty square that it could enter, and never loses that square to a piece that comes later in the order.
- No piece moves on from its first repeated square, and no other piece is left in midair.
- The frames that are handed to the page show the start and every beat, with no pieces overlapping, and end at the final house.
- Every turn ends, and none panics.

For choosing a word, unless the code panics:

- Letting go of two or more blocks chooses just the line that's shown, and letting go chooses nothing otherwise.
- If a line of two or more blocks is shown from a tapped letter to the pointer, a press there takes hold of that same line.

For the words that a house keeps or a link sends, however damaged they are:

- Reading them again always ends, and never panics. It gives either the house's start or the game in which all of them are read in order.
- No word is read after the cat is out, and kept words never get it out.
- A game that left the cat in comes back whole from its kept words. Any game comes back whole from its link's words, provided that its letters are capitals and no column or row is negative, which is only tested.

For saving, and for a house's name in a link:

- Saving a house's words replaces the ones under its title, and changes none under any other.
- A win changes no score under any other title. If it took the par or more, the house's best is then the lower of that win and the best before.
- A house's name in a link is read back as that same house, and no name causes a panic.

The proofs take two things on trust. One is `try_play` in rules/resuming.stet, which plays a kept or sent word again, and has no claim. The other is looking up a room's gravity, or a house's saved words or best, since the claims use the same lookups as the code.

### Only tested

- **The houses, the word list, hints and pars.** A slow, plain model that shares no code with the rules has to agree on the words and falls in random houses, and at every position that can be reached in all 1,109. It confirms each par, and checks every hint in the fourteen. Each new house is held to the rules below, and a checksum fails if one changes.
- **When the page saves, and what.** The tests mix reloads, two tabs, a full device and damaged text, partly at random.
- **The address.** That includes how words are written in it, that any link opens, and that a sent win earns no score.
- **The pointer, the keys and the focus.** That includes which line is shown for a pointer, and which reason is given for refusing one. Five claims in game.stet check the game's state after each event of a test, but not while someone plays.
- **What's drawn.** The tests read the canvas back, check that sliding pieces never overlap apart from their tilt, and measure the layouts with the fonts that their machine has.

Nothing tests the sounds beyond their button, any browser but Chromium, or the page's speed. A new house is only tested to have at most 400 possible games, which keeps a hint quick. A browser's refusal to copy a link is faked.

## The rules

### Playing

- Drag along a word, or tap its first letter and then its last. While you hold one, dots show where the basket would go.
- To cancel a drag, slide back to where it began. Sliding back from a second tap is a new drag, so that a stray tap can't spoil one: tap S, hold the R of STAR and slide to S, and RATS is read.
- The arrows move a cursor, Space marks each end of a word, Escape cancels, Z undoes and R restarts. H gives one hint, however long it's held. While the cursor shows, a word follows it and not the mouse.
- Space and Enter work the house unless the focus is on a button or a dialog is open. In a small window, Tab can stop at the house's description or its row of words. The arrows then scroll those, and Space scrolls the description.
- Once the cat is out and the fall is over, Enter goes on. But if you've moved to another button, even during the fall, the focus stays there, and the arrows leave it alone.
- The list has about 3,200 common words, most of them short, such as NUB, MODS, PEE and POO. It isn't a whole dictionary, and you can search it under Rules.
- In a window of at least 1280 by 590, the house's title and note, the rooms' arrows, the listed words and the buttons are all in view without scrolling.

### Houses

Every house is open from the start. The new ones are 365 each of cottages, villas and mansions, with 3, 4 and 5 rooms, and pars of 3, 4 and 5.

- Each new house has one basket, one front door and some stairs. Each room is in one piece, and doorways join them all. With its walls, it's at most 12 squares wide and 11 high, and no two have the same floor plan.
- It starts at rest, with the cat inside, and with rooms that don't all fall the same way. Some first word leaves no way out.
- The way out that Hint gives changes the gravity of at least two rooms, and uses a word that can't be read anywhere at the start. Among the first hundred of a size, no word is in more than fifteen of those ways out.
- It plays as any house does, and shows your best. "Next house" opens the next number. After number 365, as after house 14, the button opens Houses.
- Houses says how many of each size are solved, and how many have a star. A size's button opens its lowest unsolved number, and is disabled once there's none. Its field takes the digits of a number from 1 to 365, with any spaces around them or zeros in front.
- In none of the 1,109 houses can a player reach a position that spells a slur or swear word from the list in builder/puzzles.stet, in any direction, even inside a longer run. Letters that pass each other during a fall don't count.

A size and a number are the same house for everyone, always. The exception is 26 houses that each had one letter changed, since they could spell such a word. A best from before that change still counts, but words that were kept or sent may no longer fit. They are:

- Cottages 29, 42, 141 and 216
- Villas 14, 33, 88, 113, 147, 237, 249, 287, 298 and 355
- Mansions 21, 83, 125, 134, 167, 180, 224, 267, 309, 312, 326 and 364

### Saving

The browser keeps your fewest words for each house, the words that you've read in each, the house that's open and the sound setting.

- After a reload, or on coming back from another house, a house stands as it was left, with its words listed. It's at rest, with no fall replayed and no sound. Houses lists the new houses that would open with words as half played, and marks those of the fourteen.
- A word is kept as soon as it's read, even if the page is closed during its fall. Kept words count toward the score like any others.
- Undo takes kept words back one at a time, down to the start. What Undo and Restart leave is what's kept. A Restart can't be undone after leaving the house or reloading.
- A house opens at its start if it was left with the cat out, or if its kept words can't all be read in order or would get the cat out. That costs and earns no score, and the other houses keep their words.
- A win or a word is saved if there's room, whatever failed before, and leaves what other tabs have saved for other houses. If two tabs play the same house, the one that changed it last has its words kept.
- If the browser can't save a win or a word, the page says so, each time, and keeps it until it's closed. It's tried again after that tab's next save that works, unless another tab has since saved other words for that house.
- A score that's damaged or under the par is ignored, and costs no other house its best. Scores are told apart by their titles and the commas between them, so any that have lost those are gone. A text that's cut short keeps only the scores before the cut.

### Links

- The address names the open house, as `?house=villa-12` or `?house=6`, and adds nothing to the browser's history. Share copies just that link, or shows it if the browser refuses.
- Whenever words are listed, even during a fall or with the cat out, "Send these words" copies that link with the words in order, as in `?house=6&words=tap-6-4-down.loops-5-6-left`. Each has the column and row of its first letter, as the cursor announces them, and its direction. Capitals and zeros in front don't matter in a link.
- A link opens its house, which is then the last one opened. It has your own words unless it sends some.
- An address without a house opens the last one opened, and ignores any words. So does one whose house doesn't exist, such as a bare `?house=`, and the page says so. No link stops the page from opening.
- Sent words are listed, and the house stands square for square as the sender had it, at rest and with no sound. The page says "These words were sent to you."
- If the words are empty, badly written, or can't all be read in order before the cat is out, the link opens as if it had none. The page says "Those words don't fit this house." Each message about a link stays until you do something in the house.
- If the last sent word gets the cat out, the link shows it out, and earns no score. A win that you finish yourself counts, and so do the sent words in it.
- Sent words are only in the address at first, so a reload opens the link afresh, message and all. You get your own words back by coming from another house, or by a link without words. Once you read a word, Undo or Restart, what's listed is kept in place of your own, and the address drops the sent ones.

## Known limits

- A hint doesn't tell a screen reader where its letter is, and doesn't move the cursor there.
- Nothing warns you that Undo or Restart on sent words replaces your own. Choosing that same house in Houses leaves the sent words showing.
- A house that's open in two tabs can lose your place in one of them at a reload. Going Back to an earlier address acts as a second tab: it can show the house without its latest words, and a word that's read there replaces them.
- You can earn a star from a sent win by undoing its last word and reading it again. Nothing in the page resets a score, and one that's been edited to another possible score can't be told from a real one.
- A browser that's killed can lose its last minute of saves.
- On a small phone, "Link copied." can cover "Send these words" for three seconds.
- In a short window under 1280 wide, you may have to scroll the side panel to see the words.
- Stet's pages are experimental, and this one has only been tried in Chromium.

## The code

The page is in site/src, and its four layouts are in site/style.css.

| Where | What's there |
|-|-|
| rules/ | The game and its claims. beats.stet says what a fall has to look like, resuming.stet reads words again, and sending.stet writes them for a link. |
| levels.stet, houses/, catalog.stet | The fourteen houses, the new ones as rules/packing.stet writes them, and the names of them all. |
| game.stet | The state of the game in play, which uses selection.stet and hints.stet. |
| progress.stet, saving/ | What's remembered. scores.stet and kept_words.stet are the saved texts, device.stet reads and writes them, and retrying.stet handles a full device. |
| address.stet, share.stet | Reading links, and copying them. |
| keys.stet | Every key, and the focus. |
| navigation.stet | Going to another house, and which dialog is open. |
| app.stet | The page, made of board.stet, panels.stet and the dialogs. Houses is street.stet and new_houses.stet, and Rules is help.stet. |
| picture/, wording.stet, sound.stet | What's drawn on the canvas, said and played. |

A file's tests are beside it, except that all tests of window sizes are in layout.tests. helpers.tests drives the page for them. The spec functions, rules/beats.stet, the model in rules/model.tests and the checks in catalog.tests, with their own list of rude words, are apart from the code that they check on purpose, so don't merge them. At the project's top, proofs/ keeps the proofs that took a long search, and saved/ records the saved types.

The new houses came from builder/, which isn't part of the page. It draws a plan, writes words along a way out, and keeps the house if it's a real puzzle that spells nothing rude:

    stet run builder/main.stet -- 4    # prints 365 villas

It doesn't print the houses that are in houses/, and people have scores and links for those, so don't make them again. If you add a word or change a house, levels.tests and catalog.tests check the houses again. If a word gives a house a shortcut, either the word or that house has to give way.

The page uses Stet's look, icons, dialog, shortcuts, toasts and extra/undo. Only "Link copied." and a failed save are toasts, since the other messages describe the house as it stands and shouldn't fade. It leaves out:

- tooltips, since every button has a label;
- combobox, since nothing is picked from the word list, and a house's number is just typed;
- a storage slot's own saving and notice, except for Sound, since after a failure a slot stops hearing other tabs, and says so only once;
- extra/gestures, since the house doesn't pan or zoom.
