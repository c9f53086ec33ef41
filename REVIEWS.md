# Reviews

The bugs below have since been fixed, and the owner has settled the questions. README.md says what holds today.

## 2027-01-08, at 57de66e

I found three small bugs, all in what the page says or shows. None loses work, or gives a wrong verdict or price. Points are in squares, across from the near edge and up from the road, and each case starts with nothing saved.

### What I tried

- The built page in Chromium, against a separate model of the rules and the statics, starting from all six answers. About 3,000 moves by drag or two clicks, and 1,000 strokes, were mixed with Undo, Redo and reloads. The plan, the cost, each move's preview or refusal, and the gold line after it always agreed.
- About 1,700 builds of those plans. The last stage and the outcome always agreed, as did the piece named for an overload and an opened bridge's worst strain. I didn't compare which piece is blamed for a loose frame.
- Undo in the middle of a move or of a drag in the list, Ctrl and the wheel with a joint in hand, two taps on an emulated phone, two tabs, a frozen tab, full storage, a damaged save and a killed browser.
- Large plans. A build of 195 pieces, 154 of them stays, takes 6 s to start. A test of 406 pieces of steel, or a move among them, takes under a second.

### Bugs

**1. A beam that no crane can ever reach is blamed on the deck and the order.**
- Input: at Otter Gap, press Show an answer. Draw beams from 2,0 to 3,3, from 4,0 to 3,3, and from 3,3 to 6,3 ($8,530). Build.
- Right answer: the page should refuse the last beam, or say that it has to be shortened or moved. From the best spot on the road, its far end is 7.2 m away, and the crane reaches 7 m. So no deck, order or stay can help. The same goes for any level 6 m beam on the top or bottom row of dots, here or at Mill Race.
- It did: "Step 17 is out of the crane's reach … Lay more deck first. The finished span passes the test, so look at the order and the stays." The deck is already whole by then.

**2. In a build, a stay that has come down still stops a beam's load from being read.**
- Input: at Otter Gap, press Show an answer, and draw a stay from 1,-2 to 5,-2. Build, and skip to the result, where the stay is gone. Point at beam 5 at 2.6,-2 or 2.8,-2, or at beam 9 at 3.2,-2 or 3.4,-2.
- Right answer: "Beam 5 · 0.2 t pull · 1%" and "Beam 9 · 1.6 t pull · 4%", as those points give without the stay. README.md says to point at a piece to read its load, and no other piece is shown there.
- It did: no reading at any of the four. The rest of each beam can be read.

**3. A collapse on the drive across advises a stay, which can't help.**
- Input: the ticket's case 4. At Otter Gap, press Show an answer, move 8,-2 to 7,-2, and build.
- Right answer: no advice to add a stay. Every stay has come down before the crane drives across, and no stress is locked in, so none can change that stage.
- It did: "Beam 2 buckled while the crane was driving across … Try a stay, or a deeper truss of shorter beams."

### For the owner to decide

These follow README.md or a ticket, but could hurt a player.

- **Should a save that can't be read be announced?** With one entry of `lowest_costs` or the `last_level` damaged, every crossing starts afresh with no notice, though its plans are sound. The old text goes to `bridges.unread`, which the page gives no way to get back. One damaged plan does get a notice.
- **Should saves outlast a killed browser?** I made two moves, and killed Chromium 10 s after the first and 2 s after the second. Both were gone when it next opened.
- **Should Worst loads be offered for a span that's loose from the start?** At Otter Gap, erase the answer's beams 5 and 9, and test it. It falls at stage 0. Worst loads then shows it all in blue, says that "blue steel has strength to spare", and reads "no load" even on the beam that swung.
- **Should a saved Best be built again?** One that's edited by hand to have the answer's steps in reverse snags at step 1. It's still listed as Best, unmarked, even after the real answer has opened at the same cost. I found no way to get there by playing.

## 2027-01-08, second review, at 6fe5047

I looked where the review above didn't, and found three more bugs, all in how the page is used or what it says. None gives a wrong verdict or price, or loses work that Undo can't bring back. The code hasn't changed, so that review's bugs and questions are still open. Points are in squares, and each case starts with nothing saved.

### What I tried

- Slack stays and loose frames, in 300 plans that were grown at random, a piece at a time. I checked 5,000 of their stages with a separate linear program. In all 1,019 that "went slack", no set of forces could balance the frame without a stay pushing, and in all 3,981 that stood with an idle stay, one could. By the project's own exact check, the piece that's blamed for a loose frame could always move. No build or fall hung or panicked.
- About 15,800 random keys, clicks, drags, pinches and turns of the wheel in Chromium, by mouse and by touch. The list, the cost and the save always agreed, no zoom made an edit, and no plan was set aside. Few of those builds opened, so this says little about Best.
- Pointing at pieces where they're shown, in builds of the six answers and the six three-star plans.
- Reordering the list by drag, keys and handle, also during a build and across a change of crossing. Shortcuts behind a dialog and on the stage slider, double clicks, Back after another tab's change, blocked storage, and full shelves at all six crossings.
- Six screens, from 320 by 568 to 1280 by 600 pixels. Touch was only emulated.

### Bugs

**1. Pointing at a piece that has sagged reads another piece's load.**
- Input: at Long Water, draw nine decks of two squares each. Draw eighteen beams in a zigzag, 0,0 to 1,1 to 2,0 and so on to 18,0. Then draw eight along the top, from 1,1 to 3,1 and so on to 17,1 ($13,640). This is case 3 of the load-test ticket. Press Test span, and wait for the rewind. Beam 31 is marked in red as buckled, and is shown from 7,0.63 to 9,0.63. Point at it at 7.5,0.63 and at 8.5,0.63.
- Right answer: "Beam 31 · 52.7 t push · 132%" at both. README.md says to point at a piece to read its load, and no other piece is shown there.
- It did: "Beam 17 · 3.0 t pull · 8%" and "Beam 18 · 0.7 t push · 2%". Of 19 points along the beam, only the middle three read it. The middles of beams 15 to 22 each read a deck.
- It also happens, less often, in a sound bridge. At stage 46 of Long Water's answer, pointing at beam 34 at 13.7,0.15 reads deck 33.

**2. On a phone that's held sideways, the picture traps the page, and trying to scroll draws beams.**
- Input: on a touch screen of 844 by 390 pixels, open Mill Race. Flick up from the toolbar to see the bridge, so that the page scrolls about 200 pixels. Then swipe up or down, to get to Build or the list.
- Right answer: the player can still get to the tools, the caption and the list without changing the plan. The tickets ask that the game fit a phone, and work by touch.
- It did: the picture is 465 pixels high, and covers the screen except for 9 pixels at each side. Only a swipe that starts in one of those strips scrolls, and two fingers don't. Three swipes on the picture left the page where it was and added two beams, so the cost went from $8,620 to $9,820. The cost and Undo are both off the screen.

**3. Two snags give advice that can't be followed.**
- Input: at Ferry Cut, press Show an answer, and draw a stay from the ring at -1,5 to 5,0, which is the middle of deck 11 ($12,953). Build.
- Right answer: the page should say that a stay has to be tied at a piece's end, as it says "Beams only join at their ends" for steel. No order can mend this one.
- It did: "Step 28 has nothing to hold on to. Both ends of a stay have to meet a ring, an anchor, or a beam that's already standing. The finished span passes the test, so look at the order and the stays." In the picture, the stay does meet a ring and a deck that's standing.
- Likewise, at Otter Gap, press Show an answer, and draw a beam from 2,2 to 4,2. It touches nothing, and it's the last of the 15 steps, but the caption says "Give it a later number."

### For the owner to decide

- **Should a double click on a kept plan reach the picture?** At 1366 by 768 pixels, at Otter Gap, press Show an answer, draw a beam from 5,-2 to 8,-2 ($7,270), and press Clear. Take Erase, open Kept plans, and double-click the plan's price. The second click erases that beam, with no notice, and the desk has $6,670. With Beam in hand, it starts a stroke, so the next drag draws from the wrong dot.
- **Should Kept plans tell two orders apart?** Plans that differ only in their numbering have the same picture, cost and count of pieces. A shelf of ten tries at one truss is ten rows that look alike, though the order is what the game is about.
