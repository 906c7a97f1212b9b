// The buttons under the line of cards.
import icons { Icon }
import ../game

pub view Controls() {
  <div class="controls">
    <div class="winding">
      <button class="icon" aria-label="Previous card" on.click={game.wind(-1)}>
        <Icon name={icons.chevron_left}/>
      </button>
      <button class="stop" on.click={game.stop_or_roll()}>
        if game.is_stopped {
          <Icon name={icons.play}/> "Roll"
        } else {
          <Icon name={icons.pause}/> "Stop"
        }
      </button>
      <button class="icon" aria-label="Next card" on.click={game.wind(1)}>
        <Icon name={icons.chevron_right}/>
      </button>
    </div>
    <button class="brass say" disabled={game.current is none} on.click={game.speak()}>
      "Say it"
    </button>
    <div class="undoing">
      <button
        class="take-back"
        disabled={game.attempt.turns.is_empty()}
        on.click={game.take_back()}
      >
        <Icon name={icons.undo_2}/>"Take back"
      </button>
      <button
        aria-label="Start over"
        disabled={game.attempt.turns.is_empty()}
        on.click={game.start_over()}
      >
        <Icon name={icons.rotate_ccw}/><span class="wide-only">"Start over"</span>
      </button>
    </div>
  </div>
}
