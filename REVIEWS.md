# Reviews

## 2027-01-09, of 07c1748

One small bug was found. Nothing was tried outside Chromium.

### The bug

**Space in the middle of a drag from the bank puts a stone that would stick out back on the bank.**

- Input: in an empty Milk Jug, drag the boot from the bank with the mouse to just above the mouth (column 3, row 8). With the mouse button still down, press Space and release it.
- Right answer: the boot stays in the beak, with the news "The boot would stick out. Turn it, or lead it further in." README.md says that the crow keeps hold of a stone that would stick out, and that's what happens if the mouse button is released first.
- What it did: that news shows only while Space is down. Then the beak is empty, and the news is "The boot is back on the bank." No seated stone or saved game is lost. Space just after a finger's tap on the bank, within a tenth of a second, does the same.

### What was tried

- About 17,000 random keys, clicks, taps, swaps, Undos, Start overs and reloads on the built page, in four windows, at pitchers drawn from the shelf and sixty of the wheel's. After each, the stones, the water, the three figures and any report's dry stone and hollows were compared with a separate model. Only the bug above differed.
- Hints: a hunt for the slowest answer at the shelf's pitchers and over a hundred of the wheel's (0.7 seconds at worst), and following Hint and Show me to a win at seven. In 98 games with six or seven stones on the bank that she ruled out, her search found no win with its main shortcut removed either. A failed download is reported, and asking again works.
- Two tabs, broken saves, odd numbers in the address, double clicks where buttons change places, keys in the shelf's dialog, and keys in the middle of a drag.
- Saving or seating a stone in Show me, and saving in a swap, were planted in a copy. The compiler refused each.

### For the owner to decide

Each of these was seen, and none breaks a rule in README.md.

1. **A swap can say "won't go there" of a stone that fits.** That's README.md's open question, and it departs from the ticket. It happens even in an empty pitcher, at the Ring Flask, the Slipper and the Potter's Folly, going by the model. Keeping the brief's clear path seems right.
2. **Start over and then a reload loses the game for good,** with no warning. The news had just said that Undo brings the stones back.
3. **A tab that was left open overwrites a newer game.** Open the Milk Jug in two tabs, seat two stones in one, and then seat the pip in the other. After a reload, the first tab has only the pip.
4. **A game at one of the wheel's pitchers is kept, but is hard to get back to.** Throw a new pitcher, seat a stone and open the Milk Jug. The shelf doesn't list the thrown one, and the browser's Back doesn't lead to it, so the player needs its number.
5. **She drinks though stone seals all of the water off.** In the Milk Jug, with Space after each: loaf, Down 3, Left, Down 4, Left; twig, Down 3, Z, Down 4, Right; bean, Down 2, X, Down 5; boot, Down 3, Z, Down 2.
