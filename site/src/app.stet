import ./picture/pitcher { Pitcher }
import ./rules/game { Game }
import ./rules/levels
import ./rules/route

view Page() {
  <main>
    <h1>"The Crow's Pitcher"</h1>
    for i, level in levels.all key i {
      game = route.all_seated(Game(level.puzzle), level.puzzle.plan[..3]) else continue
      <svg viewBox="-2 -12 16 14" width="310" role="img" aria-label={level.name}>
        <Pitcher game={game} id={i}></Pitcher>
      </svg>
    }
  </main>
}
