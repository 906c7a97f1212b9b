import ./game
import ./keyboard
import ./panels/cards { Cards }
import ./panels/cricket { Cricket }
import ./panels/curtain_call { CurtainCall }
import ./panels/menu { Menu }
import ./panels/placard { Placard }
import ./panels/script { Script, SpeechBubble }
import ./stage/stage { Stage }

view Page() {
  <div
    id="theater"
    tabindex="-1"
    class="theater dark"
    on.mousedown={keyboard.keep_focus(event)}
    on.keydown={keyboard.press(event)}
  >
    <header><h1>"A Nose for Bridges"</h1><Menu/></header>
    <main key={game.number} style.--rows={game.level.ravine.puzzle.cards.size}>
      <div class="proscenium">
        <Stage attempt={game.attempt} sky={game.level.sky} is_home={game.is_home}/>
        <SpeechBubble turns={game.attempt.turns}/>
      </div>
      <div class="wings">
        <Placard number={game.number} level={game.level} now={game.attempt.now}/>
        <Cricket/>
        <Script turns={game.attempt.turns}/>
      </div>
      <div class="pit">
        if game.award is some(award) { <CurtainCall award={award}/> } else { <Cards/> }
      </div>
    </main>
  </div>
}
