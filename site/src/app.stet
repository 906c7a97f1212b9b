import ./game
import ./panels/cards { Cards }
import ./stage/stage { Stage }

view Page() {
  <div class="theater dark">
    <header><h1>"A Nose for Bridges"</h1></header>
    <main style.--rows={game.level.ravine.puzzle.cards.size}>
      <div class="proscenium"><Stage attempt={game.attempt} sky={game.level.sky}/></div>
      <div class="pit"><Cards/></div>
    </main>
  </div>
}
