// The line of cards, and the buttons that work it.
import ../game
import ../wording
import ./clothesline { Clothesline }
import ./controls { Controls }

pub view Cards() {
  <section class="cards" aria-label="Statements">
    <Clothesline/>
    <p class="sr-only" aria-live="polite">
      if game.current is some(index) {
        "{wording.sentence(game.cards[index])} Marked {wording.feet(game.cards[index].mark)}."
      }
    </p>
    <Controls/>
  </section>
}
