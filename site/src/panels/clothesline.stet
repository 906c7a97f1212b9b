// The line that the cards hang on.
import ../game
import ../line
import ../line_clock
import ./offer { HangingCard, Room }

pub view Clothesline() {
  live all_cards = game.level.ravine.puzzle.cards

  // The style sheet works out where each card hangs, so that it can glide there. The key stops the
  // line from spinning when a card leaves it.
  <div
    class="line"
    class.setting-off={line_clock.is_setting_off}
    key={game.cards.size}
    style.transition-duration="{line_clock.time_to_glide.ms()}ms"
    style.--steps={game.steps}
    style.--size={game.cards.size}
    style.--passed={line.passed(game.cards.size)}
    style.--rows={@all_cards.size}
  >
    for index, card in game.cards key index { <HangingCard card={card} index={index}/> }

    // The line keeps room for all of the ravine's cards, so that saying one moves no button.
    for index, card in @all_cards key index { <Room card={card}/> }
    if game.cards.is_empty() { <p>"He has nothing left to say."</p> }
  </div>
}
