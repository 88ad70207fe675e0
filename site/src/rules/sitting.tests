import ./levels
import ./puzzle { Seat }

type Choice = Int where 0 <= it < 5
type Step = pick_up(Choice) | put_back | move(Move) | let_go | drop(Choice) | start_over | undo

test "Undo takes back the last seat or the Start over since, whatever else was done" (
  steps: List<Step>,
) {
  var sitting = Sitting(Game(levels.all[0].puzzle))
  var seats = List<Seat>(), on_offer = List<Seat>()
  for step in steps {
    match step {
      :pick_up(choice) => _ = sitting.pick_up(sitting.game.puzzle.stones[choice])
      :put_back => sitting.put_back()
      :move(move) => _ = sitting.move(move)
      :let_go | :drop(_) => {
        if step is :drop(choice) { _ = sitting.pick_up(sitting.game.puzzle.stones[choice]) }
        landing = sitting.game.landing()
        expect sitting.let_go() == (landing is not none)
        if landing is some(it) {
          seats.push(Seat { stone: it.stone, pose: it.pose })
          on_offer.clear()
        }
      }
      :start_over => {
        sitting.start_over()
        if not seats.is_empty() { on_offer = replace(edit seats, []) }
      }
      :undo => {
        could_undo = sitting.can_undo()
        sitting.undo()
        if on_offer.is_empty() { _ = seats.pop() } else { seats = replace(edit on_offer, []) }
        expect sitting.game.beak is none or not could_undo
      }
    }

    expect sitting.game.seats() == seats
    expect sitting.can_undo() == not (seats.is_empty() and on_offer.is_empty())
  }
}
