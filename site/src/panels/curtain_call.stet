// What takes the place of the cards once he's across.
import icons { Icon }
import ../game
import ../story

pub view CurtainCall() {
  live is_home = game.number == story.levels.size
  live truths = game.attempt.turns.count(turn => turn.was_true())
  live lies = game.attempt.turns.size - @truths

  <section class="curtain-call" aria-label="Result">
    <div class="result">
      <h2>
        if @is_home { "Home at last" } else { "Across" }
        ", on {@lies.with_noun("lie", "lies")} and {@truths.with_noun("truth", "truths")}!"
      </h2>
    </div>
    <div class="choices">
      <button class="brass" autofocus on.click={game.go_on()}>
        if @is_home { "Encore!" } else { "Next ravine" }
      </button>
      <button on.click={game.begin()}><Icon name={icons.rotate_ccw}/>"Play again"</button>
    </div>
  </section>
}
