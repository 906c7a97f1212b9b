// What takes the place of the cards once he's across.
import icons { Icon }
import ../game

pub view CurtainCall() {
  live truths = game.attempt.turns.count(turn => turn.was_true())
  live lies = game.attempt.turns.size - @truths

  <section class="curtain-call" aria-label="Result">
    <div class="result">
      <h2>
        "Across, on {@lies.with_noun("lie", "lies")} and {@truths.with_noun("truth", "truths")}!"
      </h2>
    </div>
    <div class="choices">
      <button class="brass" autofocus on.click={game.go_on()}>"Next ravine"</button>
      <button on.click={game.begin()}><Icon name={icons.rotate_ccw}/>"Play again"</button>
    </div>
  </section>
}
