// One card on the line, and the unseen twin that keeps room for it.
import icons { Icon }
import ../game
import ../line_clock
import ../puzzle { Card }
import ../wording

pub view HangingCard(card: Card, index: Int) {
  live is_current = game.current == index

  <button
    class="plain offer"
    class.joined={card.statement.is_joined()}
    class.shout={card.voice == :shouted}
    class.song={card.voice == :sung}
    style.--index={index}
    aria-current={if @is_current { "true" }}
    tabindex="-1"
    on.click={if @is_current { game.speak() } else { game.bring_to_spotlight(index) }}
  >
    <span class="words">{wording.sentence(card)}</span>
    <span class="mark">
      if card.voice == :shouted { <Icon name={icons.megaphone} aria-label="Shouted"/> }
      if card.voice == :sung { <Icon name={icons.music}/> }
      " {card.mark} ft"
    </span>
    if @is_current and line_clock.is_rolling {
      <span class="fuse" style.animation-duration="{line_clock.time_in_spotlight.ms()}ms"></span>
    }
  </button>
}

pub view Room(card: Card) {
  <span
    class="room"
    class.joined={card.statement.is_joined()}
    class.with-icon={card.voice != :spoken}
    data-words={wording.sentence(card)}
    data-mark="{card.mark} ft"
  ></span>
}
