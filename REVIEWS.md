# Reviews

## 2027-01-09, of 07c1748

One small bug was found. Nothing was tried outside Chromium.

### The bug

**Space in the middle of a drag from the bank puts a stone that would stick out back on the bank.**

- Input: in an empty Milk Jug, drag the boot from the bank with the mouse to just above the mouth (column 3, row 8). With the mouse button still down, press Space and release it.
- Right answer: the boot stays in the beak, with the news "The boot would stick out. Turn it, or lead it further in." README.md says that the crow keeps hold of a stone that would stick out, and that's what happens if the mouse button is released first.
- What it did: that news shows only while Space is down. Then the beak is empty, and the news is "The boot is back on the bank." No seated stone or saved game is lost. Space just after a finger's tap on the bank, within a tenth of a second, does the same.

### What was tried

- About 17,000 random keys, clicks, taps, swaps, Undos, Start overs and reloads on the built page, in four windows, at pitchers drawn from the shelf and sixty of the wheel's. After each, the stones, the water, the three figures and any report's dry stone and hollows were compared with a separate model. Only the bug above differed.
- Hints: a hunt for the slowest answer at the shelf's pitchers and over a hundred of the wheel's (0.7 seconds at worst), and following Hint and Show me to a win at seven. In 98 games with six or seven stones on the bank that she ruled out, her search found no win with its main shortcut removed either. A failed download is reported, and asking again works.
- Two tabs, broken saves, odd numbers in the address, double clicks where buttons change places, keys in the shelf's dialog, and keys in the middle of a drag.
- Saving or seating a stone in Show me, and saving in a swap, were planted in a copy. The compiler refused each.

### For the owner to decide

Each of these was seen, and none breaks a rule in README.md.

1. **A swap can say "won't go there" of a stone that fits.** That's README.md's open question, and it departs from the ticket. It happens even in an empty pitcher, at the Ring Flask, the Slipper and the Potter's Folly, going by the model. Keeping the brief's clear path seems right.
2. **Start over and then a reload loses the game for good,** with no warning. The news had just said that Undo brings the stones back.
3. **A tab that was left open overwrites a newer game.** Open the Milk Jug in two tabs, seat two stones in one, and then seat the pip in the other. After a reload, the first tab has only the pip.
4. **A game at one of the wheel's pitchers is kept, but is hard to get back to.** Throw a new pitcher, seat a stone and open the Milk Jug. The shelf doesn't list the thrown one, and the browser's Back doesn't lead to it, so the player needs its number.
5. **She drinks though stone seals all of the water off.** In the Milk Jug, with Space after each: loaf, Down 3, Left, Down 4, Left; twig, Down 3, Z, Down 4, Right; bean, Down 2, X, Down 5; boot, Down 3, Z, Down 2.

## 2027-01-09, a second look, of 064ef1d

Two small bugs were found, and neither loses a game. Both were seen in the released page, in Chromium, with touch emulated where it's named. The code is the same as in the review above, whose findings stand.

### The bugs

**1. On a small phone on its side, the bank hides "Fewest possible" at some of the wheel's pitchers.**

- Input: open `/?pitcher=76` or `/?pitcher=232` in a window of 568 by 320. Nothing has to be pressed.
- Right answer: all three figures can be read. README.md says that the words and the bank fit without overlapping in seventeen windows, and this is one of them.
- What it did: the bank covers the whole line, with its label and its number, and scrolling doesn't uncover it. So the player can't see how many stones earn three feathers. Those are 2 of the wheel's first 300 pitchers. At 667 by 331 it hides that line at No. 232 and part of it at five more, such as No. 80. None of the shelf's is affected.

**2. "Out of reach" can miss a square that no stone could ever cover.**

- Input: in The Leaning Ewer, with Space after each stone:
  - Bean: Down 3, Left, Down 6, Left 2, X.
  - Elbow: Down 3, Left, Down 3, Z, Down, Z.
  - Snake: Down 4, Z, Down 2, X, Left, Down, Left.
- Right answer: "Out of reach" is 1 square, with a cross at column 7, row 3, to the right of the elbow. By README.md that's every empty square under the line, outside the hollows, "that no stone on the bank could ever cover". Every slide and turn of the four stones that are left was tried, after every order of seating them, and none covers it.
- What it did: "Out of reach" is 0 squares, and there's no cross. The loss itself is rightly called.
- How often: in 493 of about 29,300 random losses of this kind, the report had fewer squares than the bank's stones were unable to get to just then. Seven of those were searched to the end, and in all seven a square was really missed.
- The ticket that asked for this line said to judge "could ever" just as the loss is judged. So the owner may prefer to correct README.md, which also calls "none is missed" tested.

### What was tried

- Touch: two fingers, a resting thumb, long presses, taps that wobble, quick repeated taps, and taps after pinching, scrolling or turning the phone.
- Layout with a touch screen and without, in seventeen windows, at twelve pitchers. Then the bank against the figures at the first 312 pitchers, in fourteen small windows. Pictures of 32 finished pitchers were looked over.
- Going Back to a page that the browser had cached, after playing another pitcher. Storage that's full or blocked, which the page reports.
- Each of the hint's two downloads missing, cut short, reset or answered with a web page, and a slow one whose question was dropped. Each recovers.
- A double click on Next pitcher, over the next game's Undo. The second click is dropped.
- 30,000 random games, played to the end by the rules alone. None was left in play with no stone to seat, and each was played again from its seats to the same ending.
- The eleven pitchers that take the wheel the most tries, of its first 60,000. Each opens in under a second.

### For the owner to decide

Each of these was seen, and none breaks a rule in README.md.

1. **Holding U down empties the pitcher for good.** The key repeats, each Undo is saved, and there's no redo. Just after Start over, it brings the game back and then takes every stone out of it.
2. **With a stone in the beak, Space lets go even when another button has the focus.** Move the focus to Hint and press Space, and the stone is seated.
3. **The letter keys go by the letter, and not by the key.** With a Russian layout, the X key doesn't turn the stone.
