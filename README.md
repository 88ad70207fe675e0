# The Crow's Pitcher

This is a puzzle in a web page. A thirsty crow can only reach down to the gold line in a crooked pitcher. You work stones through its neck and seat them low, until the water rises that far.

There are twelve pitchers on the shelf. After those, the potter's wheel makes a new one for each number up to 999,999, and you can share its address.

To start the game, run this in the project's folder, and open http://127.0.0.1:8080.

    stet run --watch

It's written in Stet, whose pages are experimental, and it has only been tried in Chromium.

## How to play

The stones lie on the bank. The crow holds one at a time in her beak, and you steer it. When you let go, it sinks and is *seated*.

| To | With a mouse or a finger | With the keys |
|-|-|-|
| Pick up a stone | Tap it on the bank, or drag it from there | N |
| Move it | Drag it, or tap where it should go | The arrows |
| Turn it | Tap it, right-click, or use the turn buttons | Z and X |
| Let it sink into place | Let go | Space |
| Swap it for another | Tap the other on the bank | N |
| Put it back | Tap its dent in the bank | Escape |
| Undo, or get a hint | Undo, Hint | U, H |
| See the way to a place that glows | Show me | H |

### A first game

The page first opens on the Milk Jug, with 11 squares still to fill. Press these keys in order.

1. Press **N** to pick up the boot, and **Z** to stand it on end. Press **Down** seven times, **X** to lay it flat, and **Space** to let go. That leaves 7 squares to fill.
2. Press **N** for the loaf. Then press **Left**, **Down** seven times, **Left** and **Space**. That leaves 3.
3. Press **N** for the twig, and then **Z** and **Space**. The water reaches the line, and she drinks.

This is the finished jug, where `#` is clay, `~` is water, and the letters are the stones' initials.

    #....##
    ##..###
    ##~t###    The gold line runs along the top of this row.
    #llt~~#
    #lltb~#
    ##bbb##

The report shows 3 of 5 stones used, and 1 hollow of 3 squares shut in, on the right. No win takes fewer stones, so you earn three feathers.

## The rules

### What always holds

1. **The amount of water never changes.** The room under the surface is always exactly the water that the pitcher began with, even while a stone is dipped, and it never spills.
2. **Only the submerged part of a stone lifts the water.** Whether it's in the beak or seated, a stone that's wholly above the surface changes nothing, and one with any part under it raises it.
3. **A stone reaches a spot only by a clear path from the neck.** It starts above the mouth, keeps its shape, and moves by slides of one square and quarter turns. It never passes through clay or another stone, even in the middle of a turn.
4. **Every stone is on the bank, in the beak or in the pitcher, exactly once.**
5. **A stone moves as it's asked.** It turns about the square that it's held by if there's room, and otherwise about another of its squares. A move is only refused if something is in the way, or if it would take the crow too far from the mouth.
6. **A stone that's let go drops straight down** to the first thing that holds it up, and doesn't tip or roll. The crow only keeps hold of it if it would stick out above the rim from there.
7. **A stone stays where it's seated,** until Undo or Start over. It rests on something, is wholly inside the pitcher, and overlaps no other.
8. **The crow never drinks while there's air under the line.**
9. **No win takes fewer stones than "Fewest possible".**
10. **A save only replaces the game that it was played on from.** It never changes the game that's kept at another pitcher, or costs a win there.

### Stones, water and winning

Stones and pitchers are made of squares, and a stone can't be flipped over. Water seeps round stones, so it has one level, and a hollow that's shut in still fills. That's a waste, since its water could have been higher up.

"Still to fill" counts the squares of air under the line, and a stone in the beak counts as far as it has been dipped. It reads 0 exactly when the water is at the line or above, and 1 if the water is lower but there's no air left.

She drinks as soon as it reads 0 with her beak empty. She can sip past a stone in the neck, even if stone shuts all of the water off from the mouth. A win with the fewest stones earns three feathers, and each stone more costs one, down to one.

The report of a finished game shows the stones that were used, any stone left dry, and the hollows that were shut in.

### Losing

A game ends as soon as one of these is true. It may have been past winning for some stones before that.

- **There's a dry plug.** Stone fills the row just under the line, and the water only comes up to its underside, so nothing can lift it. A plug that's still in the beak doesn't end the game, and can be taken out again.
- **There's too little stone.** All that's on the bank couldn't fill the air under the line.
- **There's no way in.** The stones on the bank can't get to enough of the room under the line.

That last ending, and no other, counts the squares that are "Out of reach", even if there are none, and marks each with a cross. They're the empty squares under the line, wet or dry and outside the hollows, that no stone on the bank could cover while wholly inside the pitcher.

Both the loss and the crosses give the stones the benefit of the doubt, by letting each turn about any of its squares at any time. So a marked square is surely out of reach, but an unmarked one may be too, even when the count is 0.

### Swapping stones

A stone's *spot* is the square that it's held by. While that's inside the pitcher, tapping another stone or pressing N swaps them. The old stone goes back on the bank, and the new one is in the beak at once, at the same spot. If the old one is still sliding, the spot is at the end of that slide, and if the crow is showing the way, it's where she has got to.

The new stone lies as it did on the bank, or is turned right once, twice or three times, however the old one was turned. It takes the first of those that fits and that your own slides and turns could have brought there. If none will do, it starts above the mouth, and the news says that it won't go there. It also starts there if the beak was empty, if the spot is above the rim, or if it's dragged from the bank.

A swap moves no other stone, seats none, saves nothing and never ends a game.

### Undo and Start over

Undo winds the game back to before the last seated stone was picked up. Start over empties the pitcher without asking, and puts back any stone in the beak.

Just after Start over, Undo brings the whole game back, with the same stones in the same seats and order, and its report if it was over. That game is then the one that's kept, and the next Undo takes out its last stone. The offer lasts until it's used, a stone is seated, another pitcher is opened, the page is reloaded or another tab changes the game. Nothing else ends it.

### Hint and Show me

Hint looks for a win from the stones that are seated. A stone in the beak counts as on the bank, and stays where it is. The same game always gets the same answer, which is one of three.

- **She finds a win.** Its next stone and place glow, and she says how many stones there are to go, counting that one. Following her hints from there wins, with no Undo, in no more stones than that. From an empty pitcher it earns three feathers.
- **She's sure there's none,** and says "This can't be won as it stands." She never says so of a game that can be.
- **She gives up,** and says "Your way may yet work."

The last two name the fewest stones to undo that leave a game where she finds a win. With five stones or fewer on the bank she never gives up, and her win is the shortest from there. With more, she may offer a longer win, and seldom gives up.

The answer is immediate while you've kept to the pitcher's own plan. Otherwise the news reads "The crow is thinking." for three seconds at most on a desktop. The page keeps responding, and asking again does nothing. The search is downloaded when it's first needed. If that fails, the news says so, and you can ask again.

While a place glows, the Hint button reads "Show me". That puts back any stone in the beak, and she picks up the hinted one above the mouth. She carries it to its place by the fewest moves, at four a second, while the news reads "Watch how the crow takes the loaf in.", with that stone's name. She holds it there, and only you let go. If you move or turn the stone, take hold of it, let go, put it back or pick another, she stops where she is and your step acts as usual. Pressing Show me again begins again.

When the seated stones change or another pitcher is opened, a question is dropped, and a glow or Show me ends. A swap leaves the place glowing. Hint and Show me never end a game or change the one that's kept, and like Undo they cost no feather.

### Saving, and other tabs

The browser keeps your game at every pitcher, so each is found as you left it, and your best win at each one on the shelf. Unless the address names a pitcher, the page opens on the last one that you chose or played.

Each pitcher has one game, whichever tab plays it. When another tab changes the game that's open, this tab *catches up* without a reload, even if it was hidden. It shows the same stones in the same seats and order, with an empty beak. It has the report if the game is over, and otherwise the news "This game was changed in another tab." Catching up saves nothing. If a tab only learns of the newer game as it goes to save a seat, an Undo or a Start over, it drops that step and catches up. A change at another pitcher, or a save that leaves these seats as they were, disturbs nothing.

A browser has no lock on its storage, so one of two saves within a few milliseconds may be lost. If a save fails, as when storage is full, the page says so and plays on. Should another tab save before this one manages to, this one neither follows it nor saves again until it's reloaded.

### The keys and the screen

One press of a key is one Undo at most, however long it's held, but the arrows repeat. With a stone in the beak, Space lets go and does nothing else, even in the middle of a drag or when a button has the focus.

In seventeen windows from 320 by 568 to 1920 by 1080, the words, the buttons, the bank and the pitcher fit without overlapping, and both dialogs fit. The moon is behind no words, and Start over is never where Undo or Next pitcher was. In those and at 667 by 331, the three figures are clear of the bank, and each stone on it has a button at least 44 pixels each way. In other shapes of window, down to 320 by 280, no button is cut off, though the page may scroll.

Wherever the crow carries a stone, neither covers any words, and the stone is in view and takes taps and drags. She may herself fly off the screen or behind the buttons on the right. Making room for her costs a pitcher a tenth of its size at most.

## What's proved, and what's only tested

**The ten rules that always hold are proved,** for every pitcher and any order of play. So are these parts of the others.

- "Still to fill" is right, and says when she drinks. The water's depth and the amount of dry stone are right to within a millionth of a square.
- A dry plug or too little stone is given as the reason exactly when it's true, and any loss but a plug has air left under the line. A game with too little stone or no way in can't be won without Undo.
- Each cross is counted once, and is on an empty square under the line and outside the hollows. No stone can be seated there, however play goes on without Undo.
- A swap exchanges just its two stones, and leaves Undo with what it had to bring back.
- Undo takes out just the last stone, and Start over empties the pitcher. Undo then gives back the same game, if no stone has been seated and the pitcher has stayed open.
- Hint never gives up with five stones or fewer, and asks for the fewest Undos after which she finds a win.
- A swap and Show me never seat a stone or save anything, and nor does catching up save anything.
- A resumed game has its stones where they were saved, in order, up to any for which no path is found. That one and the later ones stay on the bank. A save is refused, and changes nothing, exactly when the game that's kept has other stones, seats or order than the one that was played on from.

**Three things are checked on every call,** as the page runs.

- The wheel wins each pitcher with its fewest stones before it offers it. It tries at most 200 for a number, and would then open the first pitcher on the shelf.
- A saved game or win is played again by the rules as it's read.
- A win that Hint has found is played to the end by the rules, in just the stones that she says, before its first place glows.

**Everything else is only tested.** The proofs cover what each rule does when it's used. They don't show that each key, tap and button uses the right rule, that the page draws and words the answer rightly, or that nothing crashes or hangs. These aren't proved either.

- Each pitcher on the shelf can be won with its fewest stones. The wheel never runs out of tries, and its pitchers hold their water in one pool.
- A game that's lost to a plug can't be won, and one whose neck is blocked is called lost.
- The hollows are found rightly, which the crosses rely on, and so are the feathers and the best win.
- A stone that's swapped in is held and turned as the rule says.
- Hint's "can't be won" is true, its win is as short as the rule says, and following it wins. Show me takes the fewest moves to the place that glows.
- A game that was really played is always resumed in full. Each tab shows the game that's kept, and plays on from the one on its screen.
- The page fits its window.

How long a hint takes in a browser, and the news when its search can't be downloaded, were only tried by hand. Nothing checks how the sounds sound, or how the animations move.

## For programmers

    stet test       # checks the code and runs its tests, some of them in Chromium
    stet prove      # proves its claims
    stet release    # writes the site to site/dist

### The code

The rules are in site/src/rules, and have no vars or views.

| In site/src/rules | What it has |
|-|-|
| grid, stones, space, puzzle | Squares, the stones' shapes, the room in a pitcher, and a seat |
| carry, water, game | A stone's moves, the water's level, and one try at a puzzle |
| sitting | The swap, and the offer to undo Start over |
| route, replay | The search for a stone's moves, and playing a game from its seats |
| outlook | "Still to fill", and the verdict |
| reach, leeway | Where the stones on the bank could ever get to |
| tally | The hollows, the dry stone and the feathers |
| progress | What's saved |
| levels, potter | The shelf's pitchers, as drawings, and the wheel |
| advice, search, chart | Hints, which run as Wasm in a worker |
| plain | Slow ways to play, which the hints are compared with |

| In site/src | What it has |
|-|-|
| play | The game on the screen, and what the player does with its stones |
| saving | The browser's storage, and catching up with other tabs |
| hint | Hint and Show me |
| slide | The stone's path to where a pointer sent it |
| pointing, controls | The pointer, the buttons and the keys |
| words, sound | What the page says, and its sounds |
| app, scene, bank, report, shelf, help | The views, whose three layouts are set out in site/style.css |
| picture/ | The pitcher, the stones, the crow and the country, in SVG |

The page uses Stet's look, icons, dialogs, tooltips, shortcuts and extra/gestures. It leaves out toasts, since its one line of news has to stay beside the buttons and not cover the pitcher. It leaves out extra/undo, which swaps in a whole earlier game, so that no claim could say what Undo keeps.

### What the tests try

The page's tests are filed by subject, and share the steps in player.tests. After every step, they compare the page's verdict with the game's. The rules' tests share rules/fixtures.tests.

- **Hints** are compared with trying every seat in every order, for up to four stones. With more, the tests see that she never rules out a game that's known to go on to a win.
- **Swaps** are compared with trying every key, at each spot that the bank's smallest stone can get to, in simulated games at thirteen pitchers.
- **The crosses** are compared with how the loss was judged, in random losses at the Milk Jug.
- **Tabs** are played three at a time at random, and each kind of save is tried in a tab that was never told of a newer game.
- **The bank** is tried for the shelf's pitchers and for the widest and the tallest bank of each size among the wheel's first 30,000.
- **A carried stone** is tried round the edge of her range for six pitchers, and against the picture's frame in every pose for forty. The room that she needs is measured for three.

`stet test` leaves out two slow checks. Run both after any change to how stones move.

- **slow/wheel.stet** throws all 999,987 of the wheel's pitchers, where the tests throw a sample. Run it after a change to the wheel.
- **slow/hints.stet** follows every hint in about 7,900 simulated games, and makes the comparison for five stones too. Run it after a change to the search. Its opening comment has the measurements of how often she gives up, and how long she takes.
