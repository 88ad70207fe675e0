// Games and seats that the rules' tests share.
import ./game { Game }
import ./grid { Cell }
import ./puzzle { Seat }
import ./stones { Pose, Stone }

pub fn seat(stone: Stone, x: Int, y: Int, turns: Int = 0) -> Seat {
  Seat { stone, pose: Pose { at: Cell { x, y }, turns } }
}

// The neck bends to the left, and a chamber on the right is cut off from it by clay.
const bent = """
  ###..###
  #....###
  #..###..
  #..###..
  #~~#####
  #oo#####
  #oo#####
  """

pub fn bent_game() -> Game {
  Game(puzzle.drawn(bent, "o", "tb") else panic("the pitcher is misdrawn"))
}
