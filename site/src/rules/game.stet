// One try at a puzzle: where each stone is, and what the crow may do next.
import ./carry { Carry, Move }
import ./grid { Cell }
import ./puzzle { Puzzle, Seat }
import ./space { Space }
import ./stones { Pose, Stone }
import ./water { Surface }

// `seated` is in the order that the stones went in, and `space` is the room that they leave.
pub type Game {
  pub readonly puzzle: Puzzle,
  pub readonly bank: List<Stone>,
  pub readonly beak: Carry?,
  pub readonly seated: List<Carry>,
  pub readonly space: Space,
}
  // Every stone is on the bank, in the beak or in the pitcher, exactly once.
  claim every stone: Stone {
    @bank.count(other => other == stone)
        + Int(@beak?.stone == stone)
        + @seated.count(other => other.stone == stone)
      == Int(@puzzle.stones.has(stone))
  }
  // Each stone's path was clear of the clay and of all the stones that went in before it.
  claim is_left_by(@space, @puzzle.pitcher, @seated)
  claim every i, stone in @seated { is_left_by(stone.space, @puzzle.pitcher, @seated[..i]) }
  claim if @beak is some(held) { identical(held.space, @space) }
  // A seated stone is wholly inside the pitcher, and shares no cell with another.
  claim every i, stone in @seated {
    every cell in stone.cells() {
      @puzzle.pitcher.open.has(cell) and not is_covered(cell, @seated[..i])
    }
  }
  // It rests on the clay, or on a stone that went in before it.
  claim every stone in @seated { stone.is_resting() }
  // There's room for the water, whatever goes in next.
  claim @puzzle.water + @bank.sum(stone => stone.bulk()) + (@beak?.stone.bulk() else 0)
    <= @space.open.size
  // The seated stones take no more room than their bulk, and that held as each went in.
  claim has_lost_at_most(@space, @puzzle.pitcher, bulk_of(@seated))
  claim every i, stone in @seated {
    has_lost_at_most(stone.space, @puzzle.pitcher, bulk_of(@seated[..i]))
  }
  // No bulk is gained or lost as the stones go from place to place.
  claim @bank.sum(stone => stone.bulk()) + (@beak?.stone.bulk() else 0) + bulk_of(@seated)
    == @puzzle.stones.sum(stone => stone.bulk())
  claim @bank.sum(stone => stone.bulk_over(@puzzle.allowance))
      + (@beak?.stone.bulk_over(@puzzle.allowance) else 0)
      + @seated.sum(it => it.stone.bulk_over(@puzzle.allowance))
    == @puzzle.stones.sum(stone => stone.bulk_over(@puzzle.allowance))
  // Nothing that's done to a game shifts a seated stone, and only `undo` takes one out.
  claim every method {
    identical(@puzzle, old @puzzle) and every i in 0..min(@seated.size, old @seated.size) {
      identical(@seated[i], (old @seated)[i])
    }
  }
  claim every method except [undo] { @seated.size >= old @seated.size }
  // Once there's too little stone, only `undo` mends that.
  claim every method except [undo] {
    if old @has_too_little_stone() { @has_too_little_stone() }
  }

// Whether there'd be air under the mark even if all of every loose stone went there.
pub spec fn Game.has_too_little_stone(self) -> Bool {
  @puzzle.water + @bank.sum(stone => stone.bulk()) + (@beak?.stone.bulk() else 0)
    < @space.room_below(@puzzle.mark)
}

// Whether `later` has the same stones in the pitcher, and perhaps more, as any game does that's
// played on from this one without `undo`.
pub spec fn Game.can_become(self, later: Game) -> Bool {
  identical(later.puzzle, @puzzle)
    and @seated.size <= later.seated.size
    and identical(later.seated[..@seated.size], @seated)
}

// A stone that goes in later is on the bank now, and has no more room than there is now.
pub proof fn came_from_bank(game: Game, later: Game, at: Int) {
  require game.beak is none
    and game.can_become(later)
    and game.seated.size <= at < later.seated.size

  spec held = later.seated[at]
  claim game.bank.has(held.stone)
  claim held.space.is_within(game.space)

  count_join(
    later.seated[..game.seated.size],
    later.seated[game.seated.size..],
    it => it.stone == held.stone,
  )
  prove later.seated[game.seated.size..].count(it => it.stone == held.stone) > 0
  prove later.seated.count(it => it.stone == held.stone) == 1
  prove game.seated.count(it => it.stone == held.stone) == 0
}

spec fn bulk_of(stones: [Carry]) -> Int { stones.sum(it => it.stone.bulk()) }

spec fn is_covered(cell: Cell, stones: [Carry]) -> Bool {
  any stone in stones { stone.cells().has(cell) }
}

spec fn is_in_beak(cell: Cell, beak: Carry?) -> Bool {
  beak is some(held) and held.cells().has(cell)
}

spec fn is_left_by(space: Space, pitcher: Space, stones: [Carry]) -> Bool {
  space.rim == pitcher.rim and space.mouth == pitcher.mouth and every cell: Cell {
    space.open.has(cell) == (pitcher.open.has(cell) and not is_covered(cell, stones))
  }
}

spec fn has_lost_at_most(space: Space, pitcher: Space, bulk: Int) -> Bool {
  space.open.size + bulk >= pitcher.open.size
    and every row: Int { space.room_below(row) + bulk >= pitcher.room_below(row) }
}

pub fn Game.new(puzzle: Puzzle) -> Game {
  claim identical(result.puzzle, puzzle) and result.bank == puzzle.stones
  claim result.beak is none and result.seated.is_empty()

  Game { puzzle, bank: puzzle.stones, beak: none, seated: [], space: puzzle.pitcher }
}

// Takes a stone from the bank, if it's there, the beak is empty and the crow is still thirsty.
pub fn Game.pick_up(edit self, stone: Stone) -> Bool {
  claim result == (old @beak is none and old @bank.has(stone) and not old @is_won())
  claim if result { @beak?.stone == stone } else { identical(self, old self) }
  claim if result { @beak?.pose == @space.entry() }
  claim is_pitcher_unchanged(self, old self)

  if @beak is not none or @is_won() { return false }
  at = @bank.find(stone) else return false
  _ = @bank.remove(at)
  @beak = Carry(stone, @space)
  true
}

pub fn Game.put_back(edit self) {
  claim @beak is none and is_pitcher_unchanged(self, old self)

  held = @beak.take() else return
  @bank.push(held.stone)
}

// Puts the stone in the beak back, and holds one from the bank above the mouth instead.
pub fn Game.exchange(edit self, stone: Stone) {
  require @beak is not none and @bank.has(stone)

  claim @is_exchanged_from(old self, stone) and @beak?.pose == @space.entry()

  @put_back()
  _ = @bank.remove(@bank.find(stone) else panic("the stone is on the bank"))
  @beak = Carry(stone, @space)
}

// Whether `stone` is in the beak, the one that was there is on the bank, and no other has moved.
pub spec fn Game.is_exchanged_from(self, before: Game, stone: Stone) -> Bool {
  @beak?.stone == stone and is_pitcher_unchanged(self, before) and every other: Stone {
    @bank.has(other) == (other != stone and (before.bank.has(other) or before.beak?.stone == other))
  }
}

// Returns false if the beak is empty, or if something is in the stone's way.
pub fn Game.move(edit self, move: Move) -> Bool {
  claim @bank == old @bank and is_pitcher_unchanged(self, old self)
  claim if not result { identical(self, old self) }

  // The stone goes wherever the move takes it, if it can.
  claim if old @beak is some(held) {
    to = carry.after(@space, held.stone, held.pose, move)
    result == (to is not none) and @beak?.stone == held.stone and @beak?.pose == (to else held.pose)
  } else {
    not result
  }

  if edit @beak is some(held) { held.move(move) } else { false }
}

// Where the stone in the beak would come to rest. It's none if it would stick out of the pitcher.
pub fn Game.landing(self) -> Carry? {
  claim if result is some(stone) { @beak?.stone == stone.stone and stone.is_resting() }

  // It's straight below, as far down as the stone can drop.
  claim if result is some(stone) {
    @beak is some(held) and held.sinks_to(stone.pose) and not sticks_out(held, stone.pose)
  }

  // No stone is refused unless it would stick out from there.
  claim if result is none and @beak is some(held) {
    any pose: Pose { held.sinks_to(pose) and sticks_out(held, pose) }
  }

  var stone = try copy @beak
  stone.sink()
  if stone.cells().all(cell => cell.y < @space.rim) { stone } else { none }
}

spec fn sticks_out(held: Carry, pose: Pose) -> Bool {
  any cell in held.stone.cells(pose) { cell.y >= held.space.rim }
}

// Lets the stone in the beak sink to its landing. If it has none, the crow keeps hold of it.
pub fn Game.let_go(edit self) -> Bool {
  claim result == (old @landing() is not none)
  claim identical(@puzzle, old @puzzle)

  // The stones that were already seated stay where they are.
  claim if old @landing() is some(stone) {
    identical(@seated, old @seated + [stone])
  } else {
    identical(self, old self)
  }

  // Only what it sinks under the water lifts it.
  claim if old @landing() is some(stone) {
    water.is_lifted_by(stone.cells(), (old self).surface_with_empty_beak(), @surface())
  }

  stone = @landing() else return false
  proof water.only_what_is_submerged_lifts(@space, @puzzle.water, stone.cells())
  @space = @space.without(stone.cells())
  @seated.push(stone)
  @beak = none

  // Each stone still has the same ones before it. The proof is slow without this.
  prove every i, each_stone in @seated {
    is_left_by(each_stone.space, @puzzle.pitcher, @seated[..i])
  } by {
    prove identical(@seated[..i], (old @seated)[..i])
    cases i == old @seated.size
  }

  true
}

// Winds the game back to before the last seated stone was picked up, if there is one.
pub fn Game.undo(edit self) {
  claim if old @seated.is_empty() {
    identical(self, old self)
  } else {
    @beak is none and identical(@seated, (old @seated)[..old @seated.size - 1])
  }

  if @seated.is_empty() { return }
  @put_back()
  last = @seated.remove(@seated.size - 1)
  @space = last.space
  @bank.push(last.stone)
}

spec fn is_pitcher_unchanged(game: Game, before: Game) -> Bool {
  identical(game.puzzle, before.puzzle) and identical(game.seated, before.seated)
}

pub fn Game.seats(self) -> List<Seat> {
  claim result.size == @seated.size
  claim every i, seat in result {
    seat.stone == @seated[i].stone and seat.pose == @seated[i].pose
  }

  @seated.map(it => Seat { stone: it.stone, pose: it.pose })
}

// The room that's left for the water. A stone takes up room while it's still in the beak, too.
pub fn Game.room(self) -> Space {
  claim every cell: Cell {
    result.open.has(cell)
      == (@puzzle.pitcher.open.has(cell)
        and not is_covered(cell, @seated)
        and not is_in_beak(cell, @beak))
  }

  if @beak is some(held) { @space.without(held.cells()) } else { @space }
}

pub fn Game.surface(self) -> Surface {
  // However the stones lie, all of the puzzle's water is under the surface, and no more.
  claim @room().room_below(result.row) + result.wet == @puzzle.water

  // Its top row is below the rim, and the water there is spread over all of that row's room.
  claim result.row < @puzzle.pitcher.rim
  claim @room().room_below(result.row) + result.room == @room().room_below(result.row + 1)

  // A stone in the beak only lifts it once it's dipped, and an empty beak lifts nothing.
  claim if @beak is some(held) {
    water.is_lifted_by(held.cells(), @surface_with_empty_beak(), result)
  } else {
    result == @surface_with_empty_beak()
  }

  if @beak is some(held) {
    proof water.only_what_is_submerged_lifts(@space, @puzzle.water, held.cells())
  }

  water.surface(@room(), @puzzle.water)
}

spec fn Game.surface_with_empty_beak(self) -> Surface { water.surface(@space, @puzzle.water) }

// The crow can't drink with a stone in her beak.
pub fn Game.is_won(self) -> Bool {
  // She never drinks while there's air under the mark, and always can once water has passed it.
  claim if result { @space.room_below(@puzzle.mark) <= @puzzle.water }
  claim if @beak is none and @space.room_below(@puzzle.mark) < @puzzle.water { result }
  claim if @has_too_little_stone() { not result }

  @beak is none and @surface().reaches(@puzzle.mark)
}

// "Fewest possible" is true: no win has fewer stones than the plan.
pub proof fn no_win_is_shorter(game: Game) {
  claim if game.is_won() { game.seated.size >= game.puzzle.plan.size }

  bulk_is_within_allowance(game.seated, game.puzzle.allowance)
}

proof fn bulk_is_within_allowance(stones: [Carry], allowance: Size) {
  claim bulk_of(stones) <= stones.size * allowance + stones.sum(it => it.stone.bulk_over(allowance))
}
