// Games and seats that the rules' tests share.
import ./carry { Move }
import ./game { Game }
import ./grid { Cell }
import ./levels
import ./plain
import ./puzzle { Seat }
import ./stones { Pose, Stone }

pub fn seat(stone: Stone, x: Int, y: Int, turns: Int = 0) -> Seat {
  Seat { stone, pose: Pose { at: Cell { x, y }, turns } }
}

pub fn game_at(pitcher: Int, seats: [Seat]) -> Game {
  plain.after(Game(levels.numbered(pitcher).puzzle), seats)
}

// The neck bends to the left, and a chamber on the right is cut off from it by clay.
const bent = """
  ###..###
  #....###
  #..###..
  #..###..
  #~~#####
  #oo#####
  #oo#####
  """

pub fn bent_game() -> Game {
  Game(puzzle.drawn(bent, "o", "tb") else panic("the pitcher is misdrawn"))
}

// This isn't route.stet's list, since it's used to check that search.
const every_move: List<Move> = [
  :slide(:down), :slide(:up), :slide(:left), :slide(:right), :turn(:left), :turn(:right),
]

// A game for each pose that a player can bring a stone to, found by trying every key.
pub fn carried_everywhere(game: Game, stone: Stone) -> Map<Pose, Game> {
  var start = copy game
  expect start.pick_up(stone)
  var waiting: List<Game> = [start], games = Map<Pose, Game>()
  while waiting.pop() is some(next) {
    if games.has(pose_in(next)) { continue }
    for move in every_move {
      var moved = copy next
      if moved.move(move) { waiting.push(moved) }
    }

    games[pose_in(next)] = next
  }

  games
}

pub fn pose_in(game: Game) -> Pose { (game.beak?.pose else panic("her beak is empty")).wrapped() }
