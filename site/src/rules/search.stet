// Looks for a win from the stones that are seated, by trying one seat after another.
//
// A hint needs no memory of the one before it. The order in which seats are tried depends only on
// the position, and patience counts each position once. So after the first seat of a win, a new
// search looks at no position that the last one didn't, and finds the rest of that win.
import ./chart { Cells, Chart, Stop }
import ./game { Game }
import ./puzzle { Seat }
import ./stones { Stone }

// A win has the seats that are still to be made, in order.
pub type Finding = win(List<Seat>) | no_win | gave_up

// With this many stones on the bank or fewer, she tries everything, and the shortest wins first.
pub const few_stones = 5

// With more, she gives up after this many positions. That's a count and not a time, so that a game
// always gets the same answer. slow/hints.stet measures how often that happens, and how long it is.
pub const usual_patience = 100_000

// What stays the same throughout a search. `charts` has each stone on the bank, the largest first,
// and `brim` is the row just under the mark.
type Survey { charts: List<Chart>, water: Int, under_mark: Cells, brim: Cells }

// `bank` has a bit for each chart whose stone isn't yet seated.
data Position { taken: Cells, bank: u32 }

pub fn find(game: Game, patience: Int = usual_patience) -> Finding {
  require game.beak is none and not game.is_won()

  claim if game.bank.size <= few_stones { result is not :gave_up }

  survey = Survey(game)
  start = Position {
    taken: chart.bits(game.puzzle.pitcher, game.seated.flat_map(it => it.cells())),
    bank: (u32(1) << game.bank.size) - 1,
  }

  if game.bank.size > few_stones { return survey.search(start, game.bank.size, patience) }
  for most in 1..=game.bank.size {
    if survey.search(start, most, none) is :win(seats) { return :win(seats) }
  }

  :no_win
}

fn Survey.new(game: Game) -> Survey {
  (pitcher, mark) = (game.puzzle.pitcher, game.puzzle.mark)
  cells = pitcher.open.keys()

  // The bank's own order changes as stones are put back.
  bank = game.bank.sorted_by(stone => (-stone.bulk(), Int(stone)))
  Survey {
    charts: bank.map(stone => Chart(pitcher, stone)),
    water: game.puzzle.water,
    under_mark: chart.bits(pitcher, cells.filter(cell => cell.y < mark)),
    brim: chart.bits(pitcher, cells.filter(cell => cell.y == mark - 1)),
  }
}

// Looks for a win that takes at most `most` more stones.
fn Survey.search(self, start: Position, most: Int, patience: Int?) -> Finding {
  var seen = Set<Position>()
  @search_from(start, most, patience, edit seen)
}

fn Survey.search_from(
  self,
  at: Position,
  most: Int,
  patience: Int?,
  edit seen: Set<Position>,
) -> Finding {
  claim if patience is none { result is not :gave_up }

  air = (@under_mark & ~at.taken).count_ones() - @water
  if air < 0 or (air == 0 and (@brim & ~at.taken) != 0) { return :win([]) }

  // With no air left and no win, there's a dry plug.
  if air == 0 or not seen.add(at) { return :no_win }
  if patience is some(limit) and seen.size > limit { return :gave_up }
  if @bulk_of_largest(at, most) < air or not @might_fill(at, air) { return :no_win }

  for choice in @choices(at) {
    chart = @charts[choice.chart]
    stop = chart.stops[choice.stop]
    next = Position { taken: at.taken | stop.covers, bank: at.bank & ~(u32(1) << choice.chart) }
    match @search_from(next, most - 1, patience, edit seen) {
      :win(rest) => return :win([Seat { stone: chart.stone, pose: stop.pose }] + rest)
      :gave_up => return :gave_up
      :no_win => {}
    }
  }

  :no_win
}

fn Position.has_on_bank(self, chart: Int) -> Bool { ((@bank >> chart) & 1) == 1 }

fn Survey.bulk_of_largest(self, at: Position, count: Int) -> Int {
  var bulk = 0, left = count
  for i, chart in @charts {
    if left > 0 and at.has_on_bank(i) {
      bulk += chart.stone.bulk()
      left -= 1
    }
  }

  bulk
}

// The cells under the mark that a stone could ever cover, and the most of them at once.
data Scope { cells: Cells, most: Int }

// This is only false if the bank can't fill that much, whatever the order and the seats.
fn Survey.might_fill(self, at: Position, air: Int) -> Bool {
  var spare = @bulk_of_largest(at, @charts.size) - air
  var scopes = List<Scope>()
  for i, chart in @charts {
    if not at.has_on_bank(i) { continue }
    scope = @scope(chart, at.taken)
    spare -= chart.stone.bulk() - scope.most
    if spare < 0 { return false }
    scopes.push(scope)
  }

  // Some stones together fill no more than the cells that they can get to. That's true in any
  // order, and says the most if the ones with the least scope come first.
  scopes.sort_by(scope => scope.cells.count_ones())
  var cells: Cells = 0, filled = 0
  for scope in scopes {
    cells |= scope.cells
    filled = min(filled + scope.most, cells.count_ones())
  }

  filled >= air
}

fn Survey.scope(self, chart: Chart, taken: Cells) -> Scope {
  var cells: Cells = 0, most = 0
  for index in chart.reached(taken, :ever) {
    stop = chart.stops[index]
    if stop.is_inside {
      cells |= stop.covers & @under_mark
      most = max(most, (stop.covers & @under_mark).count_ones())
    }
  }

  Scope { cells, most }
}

data Choice { chart: Int, stop: Int, awkwardness: Int }

// Every seat that can be made next, with the likeliest first.
fn Survey.choices(self, at: Position) -> List<Choice> {
  var choices = List<Choice>()
  for i, chart in @charts {
    if not at.has_on_bank(i) { continue }
    for index in chart.reached(at.taken, :now) {
      stop = chart.stops[index]
      if stop.is_seat(at.taken) {
        awkwardness = awkwardness_of(chart.stone, stop, at.taken)
        choices.push(Choice { chart: i, stop: index, awkwardness })
      }
    }
  }

  choices.sort_by(choice => choice.awkwardness)
  choices
}

// A good seat is low and snug, and for a large stone. The weights were found by trial.
fn awkwardness_of(stone: Stone, stop: Stop, taken: Cells) -> Int {
  height = 10 * stone.cells(stop.pose).sum(cell => cell.y) / stone.bulk()
  height + 3 * (stop.around & ~taken).count_ones() - 5 * stone.bulk()
}
