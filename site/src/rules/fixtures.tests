// Games and seats that the rules' tests share.
import ./carry { Move }
import ./game { Game }
import ./grid { Cell }
import ./levels
import ./plain
import ./puzzle { Seat }
import ./replay
import ./route
import ./stones { Pose, Stone }

pub fn seat(stone: Stone, x: Int, y: Int, turns: Int = 0) -> Seat {
  Seat { stone, pose: Pose { at: Cell { x, y }, turns } }
}

pub fn game_at(pitcher: Int, seats: [Seat]) -> Game {
  plain.after(Game(levels.numbered(pitcher).puzzle), seats)
}

// The neck bends to the left, and a chamber on the right is cut off from it by clay.
const bent = """
  ###..###
  #....###
  #..###..
  #..###..
  #~~#####
  #oo#####
  #oo#####
  """

pub fn bent_game() -> Game {
  Game(puzzle.drawn(bent, "o", "tb") else panic("the pitcher is misdrawn"))
}

// From the floor up, the rows hold 3, 3, 2, 2, 2, 2 and 2 cells. The mark is 3 rows up.
const jar = """
  #..##
  #..##
  #..##
  #..##
  #~~##
  #oo~#
  #oo~#
  """

pub fn jar_with(spares: Str, seats: [Seat]) -> Game {
  plain.after(Game(puzzle.drawn(jar, "o", spares) else panic("the jar is misdrawn")), seats)
}

// The game after each choice of a stone, and of one of the eight lowest poses that it can get to.
// Unlike `plain.played`, it plays on once the game is lost.
pub fn games_from_choices(number: Int, choices: [(u8, u8)]) -> List<Game> {
  var game = Game(levels.numbered(number).puzzle), games = List<Game>()
  for (which, where_to) in choices {
    if game.bank.is_empty() or game.is_won() { break }
    stone = game.bank[Int(which) % game.bank.size]
    lowest_first = route.poses(game.space, stone).sorted_by(pose => pose.at.y)
    game =
      replay.one_seat(game, Seat { stone, pose: lowest_first[Int(where_to) % 8] }) else continue
    games.push(game)
  }

  games
}

// This isn't route.stet's list, since it's used to check that search.
const every_move: List<Move> = [
  :slide(:down), :slide(:up), :slide(:left), :slide(:right), :turn(:left), :turn(:right),
]

// A game for each pose that a player can bring a stone to, found by trying every key.
pub fn carried_everywhere(game: Game, stone: Stone) -> Map<Pose, Game> {
  var start = copy game
  expect start.pick_up(stone)
  var waiting: List<Game> = [start], games = Map<Pose, Game>()
  while waiting.pop() is some(next) {
    if games.has(pose_in(next)) { continue }
    for move in every_move {
      var moved = copy next
      if moved.move(move) { waiting.push(moved) }
    }

    games[pose_in(next)] = next
  }

  games
}

pub fn pose_in(game: Game) -> Pose { (game.beak?.pose else panic("her beak is empty")).wrapped() }
