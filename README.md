# The Crow's Pitcher

A puzzle in a web page, drawn in SVG. A thirsty crow can only reach down to the gold line in a crooked pitcher. Work stones through its neck and seat them low, until the water rises that far. The finished pitcher shows the stones that you used, any stone left dry, and the hollows that went to waste.

There are twelve pitchers on the shelf. After those, the potter's wheel makes a new one for each number, and its address can be shared.

    stet run --watch    # serves it at http://127.0.0.1:8080
    stet test           # checks the code and runs its tests, some of them in Chromium
    stet prove          # proves its claims
    stet release        # writes the site to site/dist

It's written in Stet, whose pages are experimental. It has only been tried in Chromium.

## How to play

| To | With a mouse or a finger | With the keys |
|-|-|-|
| Pick up a stone | Tap it on the bank, or drag it from there | N |
| Move it | Drag it, or tap where it should go | The arrows |
| Turn it | Tap it, right-click, or use the turn buttons | Z and X |
| Let it sink into place | Let go | Space |
| Swap it for another | Tap the other on the bank | N |
| Put it back | Tap its dent in the bank | Escape |
| Undo, or get a hint | Undo, Hint | U, H |
| See the way to a place that glows | Show me | H |

One press of a key is one Undo at most, however long it's held. The arrows repeat. With a stone in the beak, Space lets go and does nothing else, even in the middle of a drag or when a button has the focus.

"Still to fill" counts the squares of air under the gold line, so at least that much more stone has to go under it. A stone in the beak counts as far as it has been dipped. It reads 0 only once the water is at the line or above.

A dry plug loses the game. If stone fills the row just under the line, and the water only comes up to its underside, there's no air left, but nothing can lift the water either. "Still to fill" then reads 1 square. A plug that's still in the beak reads 1 too, and can be taken out again.

A win with the fewest stones possible earns three feathers, and each stone more costs one, down to one. The browser keeps your best win at each pitcher on the shelf, and your game at every pitcher, so each is found as you left it.

Start over empties the pitcher without asking, and Undo then brings the whole game back, with its report if it was over. That game is the one that's kept, and the next Undo takes out its last stone. A stone in the beak goes back on the bank first. The offer ends when a stone is seated, another pitcher is opened, the page is reloaded or another tab changes the game. Picking a stone up, putting it back, Hint and Show me don't end it.

When a game is lost because the stones can't get to enough of the room, the report counts the squares that are "Out of reach", even if there are none, and the picture marks each with a cross. Those are the empty squares under the line, wet or dry, that aren't in a hollow that's shut in, and that the stones on the bank are judged unable to get to. No other ending has that line or those marks, and nor does a game in play.

Reach is judged just as the loss is, and gives the stones the benefit of the doubt. Each is allowed to turn about any of its squares, which in play it only does when its usual turn is blocked. A square is left unmarked if a stone could then cover it while wholly inside the pitcher. So a marked square is surely out of reach, but an unmarked one may be too, and the count can be 0 though there's a square that no stone could ever cover.

### More than one tab

Each pitcher has one game, whichever tab plays it. When another tab changes the game at the pitcher that's open, this tab shows that game without a reload, even if it was hidden at the time. It has the same stones in the same seats and order, and the report if it's over. The news of a game in play is "This game was changed in another tab." The beak is emptied, and any glow, question to the crow, Show me or offer to undo Start over ends. Catching up saves nothing. A change at another pitcher, or a save that leaves these seats as they were, disturbs nothing.

A stone that's seated is added to the game that's kept, and never replaces a newer one. If a tab only learns of a newer game as it goes to save a seat, an Undo or a Start over, it drops that step and catches up.

A browser has no lock on its storage, so of two saves within a few milliseconds one may be lost. If a save fails, as when storage is full, the page says so and plays on. Should another tab save before this one manages to, this one neither follows it nor saves again until it's reloaded.

### Swapping stones

A stone's spot is the square that it's held by. While that's inside the pitcher, tapping another stone on the bank, or pressing N, swaps them. The old stone goes back on the bank, and the new one is in the beak at once, at the same spot. It lies as it did on the bank, or else is turned right once, twice or three times, whichever is the first that fits and has a clear path from the neck. How the old stone was turned doesn't matter. If none of the four will do, it starts above the mouth, and the news says that it won't go there.

A swap needs a clear path from the neck. A way of lying only counts if the player's own slides and turns could bring the stone there, held like that, so a stone that would fit may still start above the mouth. In the Milk Jug, stand the twig on the floor in column 2, and lower the pip to column 3, row 1. The loaf would fit there, but can't get past the twig.

If the old stone is still sliding to where it was sent, the spot is at the end of that slide. If the crow is showing the way, it's where she has got to. A stone starts above the mouth as usual if the beak was empty, if the spot is above the rim, if it's dragged from the bank, or for Show me.

A swap moves no other stone. It never ends a game, changes the game that's kept, or ends the offer to undo Start over, and a place that glows goes on glowing.

### Hint and Show me

Hint looks for a win from the stones that are seated. A stone in the beak counts as on the bank, and stays where it is. There are three answers.

- **She finds a win.** Its next stone and place glow, and she says how many stones there are to go, counting that one. Following her hints from there wins, with no Undo, in no more stones than that. From an empty pitcher it earns three feathers.
- **She's sure there's none,** and says "This can't be won as it stands." She never says so of a game that can be.
- **She gives up,** and says "Your way may yet work."

The last two name the fewest stones to undo that leave a game where she finds a win. With five stones or fewer on the bank she never gives up, and her win takes the fewest stones possible from there. With more, she may offer a longer win, or give up, but seldom. She keeps no memory of an earlier hint, so the same game always gets the same answer.

slow/hints.stet measures how often she gives up. It asks after each stone that a simulated player seats, in games that are still in play. Each seat is the lowest of one, three or ten that are picked at random.

| Pitchers | Games | With over five stones on the bank | She found a win | Sure there's none | Gave up |
|-|-:|-:|-:|-:|-:|
| The shelf's | 3,404 | 2,332 | 2,471 | 916 | 17 (0.5%) |
| 1,200 of the wheel's | 4,500 | 2,576 | 3,637 | 862 | 1 (0.02%) |

An answer takes three seconds at most on a desktop, and the page keeps responding. The slowest of those games took 0.6 seconds in Chromium. The answer is immediate while the player has kept to the pitcher's own plan. Otherwise the news reads "The crow is thinking.", and asking again does nothing. Seating a stone, Undo, Start over or opening another pitcher drops the question. A hint never ends a game. The search is downloaded when it's first needed, and if that fails the news says so, and Hint can be pressed again.

The place glows until the seated stones change, and meanwhile the Hint button reads "Show me". That puts back any stone in the beak. She picks up the hinted stone above the mouth, carries it to its place by the fewest slides and turns, at four a second, and holds it there. On the way the news reads "Watch how the crow takes the loaf in.", with that stone's name. Only the player lets go. Moving or turning the stone, taking hold of it, letting go, putting it back or picking another stops her where she is, and then acts as usual. So do Undo, Start over and opening another pitcher. Show me can be pressed again, and begins again above the mouth.

Neither costs a feather, or changes the game that's kept.

## The rules, and what's proved

These are proved for every pitcher and any order of play. The proofs cover what each rule does when it's used. That each key, tap and button uses the right rule and no other, that the page draws and words the answer rightly, and that nothing crashes or hangs, are only tested.

- **The amount of water never changes.** The room under the surface is always exactly the water that the pitcher began with, and it never spills. That counts a stone that's still in the beak.
- **Only the submerged part of a stone lifts the water.** Whether it's dipped in the beak or let go, a stone that's wholly above the surface changes nothing, and one with any part under it raises it. The water's depth and the amount of dry stone are right to within a millionth of a square.
- **A stone reaches a spot only by a clear path from the neck.** It starts above the mouth, keeps its shape, and moves by slides of one square and quarter turns. It never passes through clay or another stone, even in the middle of a turn. A stone that's swapped in makes the same trip, unseen.
- **A stone moves as it's asked.** It turns about the square that it's held by if there's room, and otherwise about another of its squares. A move is only refused if something is in the way, or if it would take the crow too far from the mouth.
- **A stone that's let go drops straight down** to the first thing that holds it up. The crow only keeps hold of it if it would stick out from there.
- **Every stone is on the bank, in the beak or in the pitcher, exactly once.**
- **After a swap the new stone is in the beak, the old one is on the bank, and no other has moved.** A swap never seats a stone, saves anything, or ends the offer to undo Start over. Where the new stone is held, and how it's turned, are only tested.
- **A stone stays where it's seated.** It rests on something, is wholly inside the pitcher, and overlaps no other. Undo takes out just the last stone, and Start over empties the pitcher.
- **Start over and then Undo gives back the same game,** with the same stones in the same seats and order, and the rest on the bank. While the pitcher stays open, that offer lasts until it's used or a stone is seated.
- **A resumed game has its stones where they were saved,** in the same order. Each is carried in again, and if no path is found for one, it and the later ones stay on the bank. That this never happens to a game that was really played is only tested.
- **Saving the game at one pitcher never changes the game that's kept at another,** or costs a win there.
- **A save only replaces the game that it was played on from.** It's refused, and changes nothing, exactly when the game that's kept has other stones, seats or order than that one. That the page passes it the game that was on the screen is only tested.
- **Catching up with another tab saves nothing.**
- **The crow never drinks while there's air under the line.**
- **"Still to fill" is 0 exactly when the water is at the line or above.** With her beak empty, that's exactly when she drinks. While the water is lower, it's the air under the line, or 1 if there's none.
- **No win takes fewer stones than "Fewest possible".**
- **A loss is put down to a dry plug exactly when there is one.** Any other loss has air left under the line.
- **The bank is said to have too little stone exactly when all of it couldn't fill the air under the line.** Such a game can't be won without Undo.
- **The stones are only said to have no way in when the game can't be won** without Undo, whatever is seated next.
- **No stone can be seated in a square that's marked out of reach,** however play might go on without Undo. Each such square is empty, under the line and outside the hollows, and is counted once. An unmarked square may be out of reach too. That the hollows are found rightly is only tested.
- **With five stones or fewer on the bank, Hint never gives up.** A stone in the beak counts as one of them.
- **Hint asks for the fewest Undos after which she finds a win.** It isn't proved that she finds every win, even with five stones or fewer. So the truth of her "This can't be won as it stands" is only tested.
- **Show me never seats a stone, or saves anything.** It can only move a stone as a player does, so its path from the neck is clear. That the path ends at the place that glows is only tested.

These are checked as the page runs, on every call.

- The wheel wins each pitcher with its fewest stones before it offers it. It tries at most 200 for a number, and would then open the first pitcher on the shelf.
- A saved game or win is played again by the rules as it's read.
- A win that Hint has found is played to the end by the rules, in just the stones that she says, before its first place glows.

These are only tested.

- Each of the twelve pitchers on the shelf can be won with its fewest stones.
- The wheel never runs out of tries, and its pitchers hold their water in one pool. `stet test` throws a sample. slow/wheel.stet throws all 999,987, and should be run after any change to the wheel or to how stones move.
- She never says "can't be won" of a game that can be, and with five stones or fewer her win is the shortest. The tests compare her with trying every seat in every order, for up to four stones, and slow/hints.stet does for five. With more, they see that she never rules out a game that's known to go on to a win.
- Following her hints wins in no more stones than she said, and from an empty pitcher in the fewest. After the Undos that she asks for, a place glows. slow/hints.stet follows every hint in the table above, and should be run after any change to the search or to how stones move.
- A swap keeps the spot, and turns the new stone the first way that fits and has a path. The tests compare that with trying every key, at each spot that the bank's smallest stone can get to, in simulated games at thirteen pitchers. A swap leaves the game in play, and a place that glows still glowing.
- Show me takes the fewest moves, and stops when the player steps in. A question that's dropped is never answered.
- A game that's lost to a plug can't be won, and one whose neck is blocked is called lost.
- The hollows and the feathers are counted rightly, the best win is the one that's kept, and each pitcher opens with the game that's kept for it.
- Every tab shows the game that's kept, and is left alone unless those seats change. The tests play three tabs at random, and try each kind of save in a tab that was never told of a newer game.
- Only a loss for want of a way in shows what's out of reach. In random losses at the Milk Jug, that count agrees with how the loss was judged. A reload, or opening another pitcher, ends the offer to undo Start over.
- The page draws what the rules say, and its pointer, keys, buttons and saving work. The verdict that it shows is compared with the game's after every step of every page test.
- The words, the buttons, the bank and the pitcher fit without overlapping, in seventeen windows from 320 by 568 to 1920 by 1080, and the moon is behind no words. In the same windows both dialogs fit, and Start over is never where Undo or Next pitcher was. In other shapes of window, down to 320 by 280, no button is cut off, though the page may scroll.
- In those windows and at 667 by 331, the three figures and their labels are clear of the bank, and each stone on it is on the screen, in a button at least 44 pixels each way. That's tried for the shelf's pitchers, and for the widest and the tallest bank of each size among the wheel's first 30,000.
- While the crow carries a stone, neither covers any words, and the stone is in view and takes taps and drags. That's tried round the edge of her range in the seventeen windows, for six pitchers, and against the picture's frame in every pose, for forty. Making room for her costs a pitcher a tenth of its size at most, which is measured for three.

Nothing checks how the sounds sound, or how the animations move. How long an answer takes in a browser, and the news when the search can't be downloaded, were only tried by hand.

## Where the brief was silent

- Stones and pitchers are made of squares. A stone can be turned, but not flipped over.
- Water seeps round stones, so it has one level, and a hollow that's shut in still fills. That's why it's a waste: it holds water that could have been higher up. The crow can sip past a stone in the neck, and drinks even if stone shuts all of the water off from the mouth.
- A stone that's let go sinks straight down, and doesn't tip or roll. The crow keeps hold of one that would stick out above the rim.
- A seated stone can't be moved. Undo winds the whole game back by one stone, and like a hint it costs nothing.
- A game ends as soon as a dry plug is seated, or the bank plainly has too little stone, or none that can get to enough of the room. A game can be lost some stones before that shows, and only ends once it's plain.
- The three figures and their labels can be read wherever the crow carries a stone, and the stone stays in plain view. She may herself fly off the screen or behind the buttons on the right.

## The code

| In site/src | What it has |
|-|-|
| rules/ | The rules, with no vars or views. The claims are mostly in carry.stet, water.stet, game.stet, sitting.stet, route.stet, outlook.stet and leeway.stet, and rest on those about shapes in grid.stet and stones.stet. levels.stet has each pitcher as a drawing, and potter.stet makes more. Hints come from advice.stet, search.stet and chart.stet, which run as Wasm in a worker, and plain.stet is the slow way that they're compared with |
| picture/ | The pitcher, the stones, the crow and the country, in SVG |
| play.stet | The state of the game on the screen |
| pointing.stet, controls.stet | The pointer, the buttons and the keys |
| app.stet and the rest | The views |

It uses Stet's look, icons, dialogs, tooltips, shortcuts and extra/gestures. It leaves out toasts, since its one line of news has to stay beside the buttons and not cover the pitcher. It leaves out extra/undo, which swaps in a whole earlier game, so that no claim could say what Undo keeps.
