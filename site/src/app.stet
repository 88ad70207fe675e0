import ./picture/landscape { Landscape }
import ./rules/game { Game }
import ./rules/levels
import ./scene { Scene }

view Page() {
  level = levels.all[0]

  <main class="game">
    <div class="backdrop"><Landscape/></div>
    <header class="masthead"><h1>"The Crow's Pitcher"</h1></header>
    <div class="stage"><Scene game={Game(level.puzzle)} label={level.name}/></div>
    <div class="ground"></div>
  </main>
}
