# The Crow's Pitcher

A puzzle in a web page, drawn in SVG. A thirsty crow can only reach down to the gold line in a crooked pitcher. Work stones through its neck and seat them low, until the water rises that far. The finished pitcher shows the stones that you used, any stone left dry, and the hollows that went to waste.

There are twelve pitchers on the shelf. After those, the potter's wheel makes a new one for each number, and its address can be shared.

    stet run --watch    # serves it at http://127.0.0.1:8080
    stet test           # checks the code and runs its tests, some of them in Chromium
    stet prove          # proves its claims
    stet release        # writes the site to site/dist

It's written in Stet, whose pages are experimental. It has only been tried in Chromium.

## How to play

| To | With a mouse or a finger | With the keys |
|-|-|-|
| Pick up a stone | Tap it on the bank, or drag it from there | N |
| Move it | Drag it, or tap where it should go | The arrows |
| Turn it | Tap it, right-click, or use the turn buttons | Z and X |
| Let it sink into place | Let go | Space |
| Put it back | Tap its dent in the bank | Escape |
| Undo, or get a hint | Undo, Hint | U, H |

"Still to fill" counts the squares of air under the gold line, so at least that much more stone has to go under it. A stone in the beak counts as far as it has been dipped. It reads 0 only once the water is at the line or above.

A dry plug loses the game. If stone fills the row just under the line, and the water only comes up to its underside, there's no air left, but nothing can lift the water either. "Still to fill" then reads 1 square. A plug that's still in the beak reads 1 too, and can be taken out again.

A win with the fewest stones possible earns three feathers, and each stone more costs one, down to one. The browser keeps your best win at each pitcher on the shelf, and the last game that you played. Choosing another pitcher gives up that game.

## The rules, and what's proved

These are proved for every pitcher and any order of play, for calls that return.

- **The amount of water never changes.** The room under the surface is always exactly the water that the pitcher began with, and it never spills. That counts a stone that's still in the beak.
- **Only the submerged part of a stone lifts the water.** A stone that's wholly above the surface changes nothing, and one with any part under it raises it.
- **A stone reaches a spot only by a clear path from the neck.** It starts above the mouth. Each move is a slide of one square or a quarter turn, and none passes through clay or an earlier stone. Which squares a stone covers, and which it sweeps as it turns, are only tested, though the tests try every swing there is.
- **Every stone is on the bank, in the beak or in the pitcher, exactly once.**
- **A stone stays where it's seated.** It rests on something, is wholly inside the pitcher, and overlaps no other. Picking up, moving, putting back or letting go of another stone never shifts it.
- **The crow never drinks while there's air under the line.**
- **"Still to fill" is 0 exactly when the water is at the line or above.** With her beak empty, that's exactly when she drinks.
- **A loss is put down to a dry plug exactly when there is one.** The stones on the bank are only blamed while there's air under the line.

These are only tested.

- Each pitcher on the shelf can be won, and not with fewer stones than the page says. So can the wheel's first 30. The wheel makes the rest in the same way, by packing stones along real routes.
- Hints lead to a win, and a game that's called hopeless can't be won.
- "Still to fill" is the right number when it isn't 0.
- The hollows, the dry stone and the feathers are counted rightly.
- The page draws what the rules say, and its pointer, keys, Undo and saving work. A saved game is played again by the rules as it's read, so it's checked on every load.

Nothing checks how the sounds sound, or how the animations move.

## Where the brief was silent

- Stones and pitchers are made of squares. A stone can be turned, but not flipped over.
- Water seeps round stones, so it has one level, and a hollow that's shut in still fills. That's why it's a waste: it holds water that could have been higher up. The crow can sip past a stone in the neck.
- A stone that's let go sinks straight down, and doesn't tip or roll. The crow keeps hold of one that would stick out above the rim.
- A seated stone can't be moved. Undo winds the whole game back by one stone, and like a hint it costs nothing.
- Hints follow one known way to win. There are often others.
- A game ends as soon as a dry plug is seated, or the bank plainly has too little stone, or none that can get to enough of the room. A game can be lost some stones before that shows.

## The code

| In site/src | What it has |
|-|-|
| rules/ | The rules, with no vars or views. The claims are mostly in carry.stet, water.stet, game.stet and outlook.stet. levels.stet has each pitcher as a drawing, and potter.stet makes more |
| picture/ | The pitcher, the stones, the crow and the country, in SVG |
| play.stet | The state of the game on the screen |
| pointing.stet, controls.stet | The pointer, the buttons and the keys |
| app.stet and the rest | The views |

It uses Stet's look, icons, dialogs, tooltips, shortcuts and extra/gestures. It leaves out toasts, since its one line of news has to stay beside the buttons and not cover the pitcher. It leaves out extra/undo, which swaps in a whole earlier game, so that no claim could say what Undo keeps.
