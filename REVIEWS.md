# Reviews

## 2027-01-08, at c9c5b95

**No bug found.**

### What was tried

All of it was on the built page in Chromium, beside a separate model of the rules.

- 4,225 random steps of words, hints, Undo, Restart, reloads, links and Send. The listed words, gravity, hints, scores, address and copied links were always the model's. The model also finds the stated par in all 1,109 houses.
- Sixty games played by touch and opened from their links in another browser. The two canvases matched pixel for pixel.
- 74 odd links, with numbers around 2^53 and 2^63, escapes, fragments, repeated parameters and a word of 60,000 letters. Each opened the page. A link played no note as it opened, won or not.
- Two tabs, Back and Forward, storage that's full, blocked or damaged, a clipboard that's missing or refuses, and 3,760 random keys and mouse events. Nothing panicked.
- Seventeen houses in six windows from 320 by 568 up. Send and the message were always in view, and nothing made the page scroll sideways.

### For the owner to decide

None of these breaks a stated rule, but each could cost a player something. The worst is first.

1. **Restart or Undo on a friend's words erases your own, with no warning.** Read POO in house 6, open `?house=6&words=tap-6-4-down.loops-5-6-left`, and press Restart. POO is gone for good, and Undo brings back only TAP and LOOPS. README.md says so, but Restart is the obvious way to put sent words aside. Choosing that house in Houses, where your words mark it half played, leaves the sent ones showing. Should the page warn, or offer your own words back?
2. **A reload can lose a friend's place, if the house is open twice.** Open `?house=6&words=tap-6-4-down` and read LOOPS. In a second tab, open `?house=6&words=poo-2-6-right` and Undo. Reload the first tab, and it's at the start. That follows README.md's rule for two tabs, but the ticket says "A reload doesn't lose their place", and links often open in new tabs.
3. **Back acts as a second tab.** Open `?house=6`, then `?house=6&words=tap-6-4-down` in the same tab, read LOOPS, and go Back. The house is at its start, though TAP and LOOPS are kept. Reading a word there replaces them.
4. **A sent win gives a star for one word.** Open `?house=6&words=tap-6-4-down.loops-5-6-left.too-1-4-down`, Undo, and read TOO again. Your best is now 3, and nothing in the page resets a score. README.md allows it.
5. **One damaged score loses them all.** With `{"Catnap":1,"Back Stairs":"x"}` as the saved scores, opening another house's link saves an empty table, with no message. The old text stays in the browser under `progress.unread`. This took editing the storage by hand.
6. **Sent words can be out of sight on a laptop.** At 1366 by 650, a link with four words in house 13 says "These words were sent to you.", and shows none until the side panel is scrolled. Send takes the row where they'd be.

### What's called proved

The claims about kept and sent words define a real game by `try_play`, which is also what reads those words again, and has no claim. In a scratch copy where it refused every upward word, all 17 claims in resuming.stet and sending.stet still passed. The committed helper is right.
