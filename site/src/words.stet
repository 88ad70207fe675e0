// What the page says about a game.
import ./rules/advice { Advice }
import ./rules/game { Game }
import ./rules/outlook { Verdict }
import ./rules/stones { Stone }

pub type News =
  | fresh_start
  | started_over
  | changed_elsewhere
  | picked_up(Stone)
  | swapped(first: Stone, second: Stone)
  | no_way_to_spot(Stone)
  | put_back(Stone)
  | no_room_to_turn(Stone)
  | would_stick_out(Stone)
  | sunk(Stone)
  | half_sunk(Stone)
  | left_dry(Stone)
  | thinking
  | cannot_think
  | advised(Advice)
  | showing(Stone)
  | shown(Stone)

// The news of the stone that was seated last.
pub fn news_of_seating(game: Game) -> News {
  // A stone is said to lift nothing exactly when all of it is above the water.
  claim if game.seated.last() is some(stone) {
    (result is :left_dry(_)) == every cell in stone.cells() { cell.y > game.surface().row }
  }

  last = game.seated.last() else return :fresh_start
  submerged = game.surface().submerged(last.cells())
  if submerged == 0.0 { return :left_dry(last.stone) }
  if submerged < F64(last.stone.bulk()) { :half_sunk(last.stone) } else { :sunk(last.stone) }
}

pub fn News.sentence(self) -> Text {
  match self {
    :fresh_start => "Pick a stone from the bank. Raise the water to the gold line."
    :started_over => "The pitcher is empty again. Undo brings your stones back."
    :changed_elsewhere => "This game was changed in another tab."
    :picked_up(stone) =>
      "Drag the {stone.name} down the neck, tap it to turn it, and let go when it's in place."
    :swapped(first, second) => "The {second.name} takes the {first.name}'s place."
    :no_way_to_spot(stone) => "The {stone.name} won't go there, so it starts above the mouth."
    :put_back(stone) => "The {stone.name} is back on the bank."
    :no_room_to_turn(stone) => "There's no room here to swing the {stone.name} round."
    :would_stick_out(stone) => "The {stone.name} would stick out. Turn it, or lead it further in."
    :sunk(stone) => "The {stone.name} is right under, and all of it lifts the water."
    :half_sunk(stone) => "Only the wet part of the {stone.name} lifts the water, so far."
    :left_dry(stone) => "The {stone.name} is high and dry, and lifts nothing."
    :thinking => "The crow is thinking."
    :cannot_think => "The hint couldn't be loaded. Check your connection, and ask again."
    :advised(:win(seats)) => "The crow has her eye on the {seats[0].stone.name}, for the place that glows. {seats.size.with_noun("stone", "stones")} to go."
    :advised(:no_win(stones)) =>
      "This can't be won as it stands. Undo {stones.with_noun("stone", "stones")}."
    :advised(:gave_up(stones)) =>
      "Your way may yet work. To follow hers, undo {stones.with_noun("stone", "stones")}."
    :showing(stone) => "Watch how the crow takes the {stone.name} in."
    :shown(stone) => "Let go, and the {stone.name} is in its place."
  }
}

pub fn News.is_refusal(self) -> Bool { self is :no_room_to_turn(_) | :would_stick_out(_) }

pub fn moral(verdict: Verdict, game: Game) -> Text {
  extra = game.seated.size - game.puzzle.plan.size
  match verdict {
    :drinking if extra <= 0 =>
      "Little by little does the trick, and no crow could do it with fewer stones."
    :drinking => "Little by little does the trick. It can be done with {extra.with_noun("stone", "stones")} fewer."
    :plugged =>
      "Dry stone plugs the pitcher just under the line, and the water is caught beneath it."
    :too_little_stone => "There isn't enough stone left on the bank to lift the water to the line."
    :no_way_in => "The stones that are left can't get to enough of the room under the line."
    :thirsty => ""
  }
}

// An amount of stone or of room, to a tenth of a square.
pub fn squares(amount: F64) -> Text {
  tenths = amount.to_fixed(1)
  figure = tenths.strip_suffix(".0") else tenths
  if figure == "1" { "1 square" } else { "{figure} squares" }
}

// The picture in words, for someone who can't see it.
pub fn description(name: Str, game: Game) -> Text {
  depth = game.surface().height().to_fixed(1)
  pitcher = "{name} holds {game.seated.size.with_noun("stone", "stones")}, and its water is {depth} rows deep of the {game.puzzle.mark} needed."
  held = game.beak else return pitcher
  "{pitcher} The {held.stone.name} is at column {held.pose.at.x}, row {held.pose.at.y + 1}."
}
