// The cricket, who introduces each ravine and gives hints.
import ../game
import ../level { Level }
import ../puzzle { Card }
import ../wording

const when_across = "Disgraceful. But I must admit that it’s a fine bridge."
const when_out_of_cards = "That’s every card, and it doesn’t fit. Take something back."

fn recommend(card: Card) -> Text {
  "I shouldn’t encourage you, but say “{wording.sentence(card)}”"
}

fn send_back(count: Int) -> Text {
  "There’s no way across from here. Take back {count.with_noun("remark", "remarks")}."
}

live advice = match game.shown_hint {
  some(:say(index)) => recommend(game.cards[index])
  some(:take_back(count)) => send_back(count)
  none if game.is_across => when_across
  none if game.cards.is_empty() => when_out_of_cards
  none => game.level.advice
}

// He keeps room for all that he might say at a ravine, so that his words never move anything.
fn repertoire(level: Level) -> List<Text> {
  cards = level.ravine.puzzle.cards
  cards.map(recommend) + [send_back(cards.size), when_across, when_out_of_cards, level.advice]
}

pub view Cricket() {
  <section class="cricket" aria-label="The cricket">
    <Portrait/>
    <p aria-live="polite">{@advice}</p>
    for i, words in repertoire(game.level) key i { <span class="room" data-words={words}></span> }
    <button class="small" disabled={game.is_across} on.click={game.ask_cricket()}>
      "Ask the cricket"
    </button>
    <small>"costs a star"</small>
  </section>
}

view Portrait() {
  <svg
    viewBox="0 0 60 84"
    aria-hidden="true"
    stroke="#35602b"
    stroke-width="2"
    stroke-linecap="round"
    stroke-linejoin="round"
  >
    <path
      d="M24 60L6 42 10 80H3M30 66l2 14h7M36 46l10 7 7-8M40 20q6-16 17-13M42 23q8-9 15-5"
      fill="none"
    />
    <ellipse cx="28" cy="54" rx="10" ry="17" fill="#8cc063" transform="rotate(18 28 54)"/>
    <path d="M29 38Q14 46 12 74 30 62 29 38z" fill="#38324d" stroke="none"/>
    <ellipse cx="34" cy="28" rx="12" ry="11" fill="#8cc063"/>
    <path d="M36 34q4 1 6-1" fill="none" stroke-width="1.5"/>
    <g stroke="none">
      <circle cx="38" cy="26" r="4.5" fill="#fff"/>
      <circle cx="39.5" cy="26" r="2" fill="#2a2238"/>
      <path d="M19 21l4-2-5-14 15-4 3 14 5-1 1 3-22 7z" fill="#38324d"/>
      <path d="M28 37l12 7v-7l-12 7z" fill="#d23c3a"/>
    </g>
  </svg>
}
