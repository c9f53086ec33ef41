# Reviews

## 2027-01-08, at 57de66e

I found three small bugs, all in what the page says or shows. None loses work, or gives a wrong verdict or price. Points are in squares, across from the near edge and up from the road, and each case starts with nothing saved.

### What I tried

- The built page in Chromium, against a separate model of the rules and the statics, starting from all six answers. About 3,000 moves by drag or two clicks, and 1,000 strokes, were mixed with Undo, Redo and reloads. The plan, the cost, each move's preview or refusal, and the gold line after it always agreed.
- About 1,700 builds of those plans. The last stage and the outcome always agreed, as did the piece named for an overload and an opened bridge's worst strain. I didn't compare which piece is blamed for a loose frame.
- Undo in the middle of a move or of a drag in the list, Ctrl and the wheel with a joint in hand, two taps on an emulated phone, two tabs, a frozen tab, full storage, a damaged save and a killed browser.
- Large plans. A build of 195 pieces, 154 of them stays, takes 6 s to start. A test of 406 pieces of steel, or a move among them, takes under a second.

### Bugs

**1. A beam that no crane can ever reach is blamed on the deck and the order.**
- Input: at Otter Gap, press Show an answer. Draw beams from 2,0 to 3,3, from 4,0 to 3,3, and from 3,3 to 6,3 ($8,530). Build.
- Right answer: the page should refuse the last beam, or say that it has to be shortened or moved. From the best spot on the road, its far end is 7.2 m away, and the crane reaches 7 m. So no deck, order or stay can help. The same goes for any level 6 m beam on the top or bottom row of dots, here or at Mill Race.
- It did: "Step 17 is out of the crane's reach … Lay more deck first. The finished span passes the test, so look at the order and the stays." The deck is already whole by then.

**2. In a build, a stay that has come down still stops a beam's load from being read.**
- Input: at Otter Gap, press Show an answer, and draw a stay from 1,-2 to 5,-2. Build, and skip to the result, where the stay is gone. Point at beam 5 at 2.6,-2 or 2.8,-2, or at beam 9 at 3.2,-2 or 3.4,-2.
- Right answer: "Beam 5 · 0.2 t pull · 1%" and "Beam 9 · 1.6 t pull · 4%", as those points give without the stay. README.md says to point at a piece to read its load, and no other piece is shown there.
- It did: no reading at any of the four. The rest of each beam can be read.

**3. A collapse on the drive across advises a stay, which can't help.**
- Input: the ticket's case 4. At Otter Gap, press Show an answer, move 8,-2 to 7,-2, and build.
- Right answer: no advice to add a stay. Every stay has come down before the crane drives across, and no stress is locked in, so none can change that stage.
- It did: "Beam 2 buckled while the crane was driving across … Try a stay, or a deeper truss of shorter beams."

### For the owner to decide

These follow README.md or a ticket, but could hurt a player.

- **Should a save that can't be read be announced?** With one entry of `lowest_costs` or the `last_level` damaged, every crossing starts afresh with no notice, though its plans are sound. The old text goes to `bridges.unread`, which the page gives no way to get back. One damaged plan does get a notice.
- **Should saves outlast a killed browser?** I made two moves, and killed Chromium 10 s after the first and 2 s after the second. Both were gone when it next opened.
- **Should Worst loads be offered for a span that's loose from the start?** At Otter Gap, erase the answer's beams 5 and 9, and test it. It falls at stage 0. Worst loads then shows it all in blue, says that "blue steel has strength to spare", and reads "no load" even on the beam that swung.
- **Should a saved Best be built again?** One that's edited by hand to have the answer's steps in reverse snags at step 1. It's still listed as Best, unmarked, even after the real answer has opened at the same cost. I found no way to get there by playing.
