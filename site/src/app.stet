import router
import ./address
import ./game
import ./keyboard
import ./line_clock
import ./open_road
import ./panels/cards { Cards }
import ./panels/cricket { Cricket }
import ./panels/curtain_call { CurtainCall }
import ./panels/menu { Menu }
import ./panels/placard { Placard }
import ./panels/script { Script, SpeechBubble }
import ./play { Play }
import ./progress { Progress }
import ./saved
import ./sound { Speaker, WebAudio }
import ./stage/stage { Stage }

with Speaker = WebAudio {}

// These claims cover every handler and task, including any that's added later.

// Stars come only from a Play, which gives them just for a crossing, and nothing else saves any.
claim never uses Progress.record except [Play.add_stars_to]
claim never uses Storage.set except [saved.record, saved.keep_place, saved.toggle_sound]

// Only the player's keys and buttons make these moves, so no timer of the game's can.
claim never uses Play.speak except [keyboard.press, Cards]
claim never uses Play.take_back except [keyboard.press, Cards]
claim never uses Play.strike_out except [Script]
claim never uses Play.start_over except [keyboard.press, Cards]
claim never uses Play.ask_cricket except [keyboard.press, Cricket]
claim never uses Play.again except [keyboard.press, CurtainCall, Menu]

// Only the line's clock winds it without that counting as a move.
claim never uses game.let_card_pass except [line_clock.roll_line]

// Once the page has loaded, only a new address or a return to the page opens a ravine.
claim never uses Play.new except [game.play, game.follow_address, game.follow_revival]

// Finding an open road ravine's puzzle takes a search, so no list of ravines may do it.
claim never uses open_road.invented_level except [Play.new]

// The page changes its address only in these two, which both give it the label of a ravine.
claim never uses Nav except [address.go_to, address.complete]
claim never uses router.step
claim never uses router.return_to

view Page() {
  <div
    id="theater"
    tabindex="-1"
    class="theater dark"
    on.mousedown={keyboard.keep_focus(event)}
    on.keydown={keyboard.press(event)}
  >
    <header>
      // The notice takes the title's place, so that it hides nothing and moves nothing.
      <h1 class.sr-only={address.is_link_invalid}>"A Nose for Bridges"</h1>
      if address.is_link_invalid {
        <p class="notice" role="alert">"That link names no ravine."</p>
      }
      <Menu/>
    </header>
    <main key={game.id.label()}>
      <div class="proscenium">
        <Stage attempt={game.attempt} sky={game.level.sky} is_home={game.is_home}/>
        <SpeechBubble turns={game.attempt.turns}/>
      </div>
      <div class="wings">
        <Placard id={game.id} level={game.level} now={game.attempt.now}/>
        <Cricket/>
        <Script turns={game.attempt.turns} cards={game.level.ravine.puzzle.cards}/>
      </div>
      <div class="pit">
        if game.award is some(award) { <CurtainCall award={award}/> } else { <Cards/> }
      </div>
    </main>
  </div>
}
