// What he has said: the latest remark in a speech bubble, and all of them in a list.
import icons { Icon }
import ../attempt { Turn }
import ../game
import ../puzzle { Card }
import ../wording

pub view SpeechBubble(turns: [Turn]) {
  <div role="status">
    if turns.last() is some(turn) {
      <p
        class="bubble"
        class.parting={turn.after().is_spanned()}
        class.shout={turn.card().voice == :shouted}
        class.song={turn.card().voice == :sung}
        key={turns.size}
      >
        <span>"{wording.sentence(turn.card())} "</span>
        <Verdict turn={turn}/>
      </p>
    }
  </div>
}

// `cards` are all of the ravine's, whether or not they've been said.
pub view Script(turns: [Turn], cards: [Card]) {
  live has_joined_cards = cards.any(card => card.statement.is_joined())

  <section
    class="script"
    class.roomy={@has_joined_cards}
    aria-label="What he has said"
    tabindex="0"
    follow={turns.size}
  >
    if turns.is_empty() { <p>"He hasn’t said a word."</p> }
    <ol>
      // No ravine has a statement twice. With this key, the × that moves up under the pointer is
      // another button, and so Stet drops the second half of a double click.
      for place, turn in turns key turn.card().statement {
        <li class.joined={turn.card().statement.is_joined()}>
          <q>{wording.sentence(turn.card())}</q>
          <Verdict turn={turn}/>
          <small class="evidence">
            for reason in wording.evidence(turn.card().statement, turn.before.scene) {
              <div>{reason}</div>
            }
          </small>
          <small class="lengths">"{turn.before.scene.nose} → {turn.after().scene.nose} ft"</small>
          if not game.is_across {
            <button
              class="ghost icon strike"
              aria-label="Strike out remark {place + 1}"
              on.click={strike_out(place)}
            >
              <Icon name={icons.x}/>
            </button>
          }
        </li>
      }
    </ol>
  </section>
}

// The focus goes back to the theater, so that the space bar says the card in the spotlight.
fn strike_out(place: Int) {
  game.strike_out(place)
  if not game.is_across { Window.focus("theater") }
}

// This shows what the nose really gained or lost, which for a truth can be less than its mark.
view Verdict(turn: Turn) {
  live change = (turn.after().scene.nose - turn.before.scene.nose).abs()

  <b class="verdict" class.true={turn.was_true()}>
    if turn.was_true() { "True −{@change}" } else { "Lie +{@change}" }
  </b>
}
