// The line of cards, and the buttons that work it.
import icons { Icon }
import ../game
import ../line
import ../line_clock
import ../puzzle { Card }
import ../wording
import ./controls { Controls }

pub view Cards() {
  <section class="cards" aria-label="Statements">
    // The style sheet works out where each card hangs, so that it can glide there. The key stops
    // the line from spinning when a card leaves it.
    <div
      class="line"
      class.setting-off={line_clock.is_setting_off}
      key={game.cards.size}
      style.transition-duration="{line_clock.time_to_glide.ms()}ms"
      style.--wound={game.steps}
      style.--size={game.cards.size}
      style.--passed={line.passed(game.cards.size)}
    >
      for index, card in game.cards key index { <HangingCard card={card} index={index}/> }

      // The line keeps room for all of the ravine's cards, so that saying one moves no button.
      for index, card in game.level.ravine.puzzle.cards key index { <Room card={card}/> }
      if game.cards.is_empty() { <p>"He has nothing left to say."</p> }
    </div>
    <p class="sr-only" aria-live="polite">
      if game.current is some(index) {
        "{wording.sentence(game.cards[index])} Marked {wording.feet(game.cards[index].mark)}."
      }
    </p>
    <Controls/>
  </section>
}

view HangingCard(card: Card, index: Int) {
  live is_current = game.current == index

  <button
    class="plain offer"
    class.joined={card.statement.is_joined()}
    class.shout={card.voice == :shouted}
    class.song={card.voice == :sung}
    style.--index={index}
    aria-current={if @is_current { "true" }}
    tabindex="-1"
    on.click={if @is_current { game.speak() } else { game.bring_to_spotlight(index) }}
  >
    <span class="words">{wording.sentence(card)}</span>
    <span class="mark">
      if card.voice == :shouted { <Icon name={icons.megaphone} aria-label="Shouted"/> }
      if card.voice == :sung { <Icon name={icons.music}/> }
      " {card.mark} ft"
    </span>
    if @is_current and line_clock.is_rolling {
      <span class="fuse" style.animation-duration="{line_clock.time_in_spotlight.ms()}ms"></span>
    }
  </button>
}

view Room(card: Card) {
  <span
    class="room"
    class.joined={card.statement.is_joined()}
    class.with-icon={card.voice != :spoken}
    data-words={wording.sentence(card)}
    data-mark="{card.mark} ft"
  ></span>
}
