# Reviews

## 2027-01-08, at c9c5b95

**No bug found.**

### What was tried

All of it was on the built page in Chromium, beside a separate model of the rules.

- 4,225 random steps of words, hints, Undo, Restart, reloads, links and Send. The listed words, gravity, hints, scores, address and copied links were always the model's. The model also finds the stated par in all 1,109 houses.
- Sixty games played by touch and opened from their links in another browser. The two canvases matched pixel for pixel.
- 74 odd links, with numbers around 2^53 and 2^63, escapes, fragments, repeated parameters and a word of 60,000 letters. Each opened the page. A link played no note as it opened, won or not.
- Two tabs, Back and Forward, storage that's full, blocked or damaged, a clipboard that's missing or refuses, and 3,760 random keys and mouse events. Nothing panicked.
- Seventeen houses in six windows from 320 by 568 up. Send and the message were always in view, and nothing made the page scroll sideways.

### For the owner to decide

None of these breaks a stated rule, but each could cost a player something. The worst is first.

1. **Restart or Undo on a friend's words erases your own, with no warning.** Read POO in house 6, open `?house=6&words=tap-6-4-down.loops-5-6-left`, and press Restart. POO is gone for good, and Undo brings back only TAP and LOOPS. README.md says so, but Restart is the obvious way to put sent words aside. Choosing that house in Houses, where your words mark it half played, leaves the sent ones showing. Should the page warn, or offer your own words back?
2. **A reload can lose a friend's place, if the house is open twice.** Open `?house=6&words=tap-6-4-down` and read LOOPS. In a second tab, open `?house=6&words=poo-2-6-right` and Undo. Reload the first tab, and it's at the start. That follows README.md's rule for two tabs, but the ticket says "A reload doesn't lose their place", and links often open in new tabs.
3. **Back acts as a second tab.** Open `?house=6`, then `?house=6&words=tap-6-4-down` in the same tab, read LOOPS, and go Back. The house is at its start, though TAP and LOOPS are kept. Reading a word there replaces them.
4. **A sent win gives a star for one word.** Open `?house=6&words=tap-6-4-down.loops-5-6-left.too-1-4-down`, Undo, and read TOO again. Your best is now 3, and nothing in the page resets a score. README.md allows it.
5. **One damaged score loses them all.** With `{"Catnap":1,"Back Stairs":"x"}` as the saved scores, opening another house's link saves an empty table, with no message. The old text stays in the browser under `progress.unread`. This took editing the storage by hand.
6. **Sent words can be out of sight on a laptop.** At 1366 by 650, a link with four words in house 13 says "These words were sent to you.", and shows none until the side panel is scrolled. Send takes the row where they'd be.

### What's called proved

The claims about kept and sent words define a real game by `try_play`, which is also what reads those words again, and has no claim. In a scratch copy where it refused every upward word, all 17 claims in resuming.stet and sending.stet still passed. The committed helper is right.

## 2027-01-08, second review, at 191fb34

**One bug found.** It's rare, since it starts with a save that fails, but it loses scores and words.

### The bug

**After one failed save and a visit in another tab, a tab stops saving, and doesn't say so.**

1. In a fresh browser, open `?house=1`, and fill the site's storage. In the console: `for (let n = 1 << 23; n; n >>= 1) try { localStorage.junk = (localStorage.junk ?? "") + "x".repeat(n) } catch {}`
2. Read CAT. The page rightly says "Your changes couldn't be saved on this device." Press Dismiss. On a phone you have to, since the notice covers all seven buttons.
3. Make room again, with `delete localStorage.junk`.
4. Open `?house=6` in a second tab, and close it.
5. In the first tab, solve houses 2, 3 and 4. Houses says "You've solved 4 of 14." Reload.

**The right answer:** houses 2, 3 and 4 are still solved, since the browser had room when they were won. Failing that, the page says that it isn't saving. README.md says that the browser keeps your fewest words, that "A word is kept as soon as it's read", and that "If the browser can't save, the page says so".

**What it did:** no notice came after step 2, and after the reload Houses says "You've solved 0 of 14." Without step 4, or without the failed save, all four are kept.

Words are lost in the same way. Read TAP in house 6 with the storage full, dismiss the notice, and make room. Read LEMON in house 3 in a second tab, and then LOOPS in the first. No notice shows, and a reload opens house 6 at its start. A word that the first tab read in house 7 was lost too.

### What was tried

This review looked where the first didn't, on the built page in Chromium, with a new model of the rules.

- All 1,109 houses, won at par by drags, off-center taps or keys, with reduced motion, in four windows, three with fractional pixel ratios. In all 5,534 positions, each letter was drawn on the model's square. Each run of 365 kept all its stars, in a heap of under 6 MB.
- Every position that can be reached, in the model, searched for rude words.
- A full storage together with a second tab, a frozen tab's scores, and scores after Back.
- The focus and the dialogs: a held Enter, Caps Lock, a win behind a dialog, a dialog that opens under a finger, and a double tap in Houses.
- Odd text in the word search and in a house's number, the notes played with Sound on and off, and twenty windows from 320 by 256 to 2560 by 1300.

### For the owner to decide

The first review's six questions are still open. None of these breaks a stated rule.

1. **Some houses spell slurs and swear words.** Villa 249 starts with WOG, Mansion 326 with WOP and Mansion 83 with NIG, each reading downward. Two words that the builder means to keep out can be reached by leaving Hint's way, and read left to right: see `?house=villa-33&words=get-2-5-down.lob-8-6-up.sis-2-6-right` and `?house=villa-287&words=put-6-3-left.gut-4-3-down`. Choose one, and the page prints it in its refusal. README.md says that a house never changes, so is this worth an exception?
2. **"Link copied." can cover "Send these words".** At 320 by 568, read TAP in house 6, scroll down to Share, and press it. For three seconds, a tap where Send is lands on the toast, and the clipboard still has the link without words.
3. **A screen reader isn't told where a hint is.** Hint says "Start at the green S.", and then "Read STEEP, going to the right." Neither gives a column or row, and the cursor doesn't move there.
4. **After a click on a won house, Enter doesn't go on.** Read CAT in house 1, and click the house to skip the fall. The focus is on the canvas, and the arrows and Enter do nothing.
