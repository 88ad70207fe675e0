// Throws every pitcher that the wheel offers, which takes about half an hour on four cores. The
// claims cover any pitcher that it makes, and this shows that it never gives up or panics.
//
//     stet build slow/wheel.stet && tmp/wheel
import parallel
import /site/src/rules/grid { Cell }
import /site/src/rules/levels
import /site/src/rules/space { Space }

const batch = 20_000

fn main() -> u8 {
  var faults = 0
  for first in levels.all.size + 1..=levels.last_number by batch {
    numbers = List.filled_by(min(batch, levels.last_number + 1 - first), i => first + i)
    for number in parallel.filter(numbers, number => not is_sound(number)) {
      Console.print("Pitcher {number} is faulty.")
      faults += 1
    }

    Log.line("Up to {first + numbers.size - 1}, {faults} are faulty.")
  }

  if faults == 0 { 0 } else { 1 }
}

fn is_sound(number: Int) -> Bool {
  level = levels.numbered(number)
  pitcher = level.puzzle.pitcher
  level.number == number
    and level.puzzle.mark == pitcher.rim - 2
    and is_one_pool(pitcher)
    and pitcher.open.size <= 64  // A hint's search has a bit for each cell.
}

// Each row is one run of cells, and opens into the row below.
fn is_one_pool(pitcher: Space) -> Bool {
  for y in 0..pitcher.rim {
    row = pitcher.open.keys().filter(cell => cell.y == y)
    if row.count(cell => not row.has(Cell { x: cell.x - 1, y })) != 1 { return false }
    if y > 0 and not row.any(cell => pitcher.open.has(Cell { x: cell.x, y: y - 1 })) {
      return false
    }
  }

  true
}
