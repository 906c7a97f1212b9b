import ./game
import ./panels/cards { Cards }
import ./panels/placard { Placard }
import ./panels/script { Script, SpeechBubble }
import ./stage/stage { Stage }

view Page() {
  <div class="theater dark">
    <header><h1>"A Nose for Bridges"</h1></header>
    <main style.--rows={game.level.ravine.puzzle.cards.size}>
      <div class="proscenium">
        <Stage attempt={game.attempt} sky={game.level.sky}/>
        <SpeechBubble turns={game.attempt.turns}/>
      </div>
      <div class="wings">
        <Placard level={game.level} now={game.attempt.now}/>
        <Script turns={game.attempt.turns}/>
      </div>
      <div class="pit"><Cards/></div>
    </main>
  </div>
}
