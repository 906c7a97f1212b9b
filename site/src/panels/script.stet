// What he has said: the latest remark in a speech bubble, and all of them in a list.
import ../attempt { Turn }
import ../wording

pub view SpeechBubble(turns: [Turn]) {
  <div role="status">
    if turns.last() is some(turn) {
      <p
        class="bubble"
        class.parting={turn.after().is_spanned()}
        class.shout={turn.card().voice == :shouted}
        class.song={turn.card().voice == :sung}
        key={turns.size}
      >
        <span>"{wording.sentence(turn.card())} "</span>
        <Verdict turn={turn}/>
      </p>
    }
  </div>
}

pub view Script(turns: [Turn], is_roomy: Bool) {
  <section
    class="script"
    class.roomy={is_roomy}
    aria-label="What he has said"
    tabindex="0"
    follow={turns.size}
  >
    if turns.is_empty() { <p>"He hasn’t said a word."</p> }
    <ol>
      for i, turn in turns key i {
        <li class.joined={turn.card().statement is not :simple(_)}>
          <q>{wording.sentence(turn.card())}</q>
          <Verdict turn={turn}/>
          <small class="evidence">
            for reason in wording.evidence(turn.card().statement, turn.before.scene) {
              <div>{reason}</div>
            }
          </small>
          <small class="lengths">"{turn.before.scene.nose} → {turn.after().scene.nose} ft"</small>
        </li>
      }
    </ol>
  </section>
}

// This shows what the nose really gained or lost, which for a truth can be less than its mark.
view Verdict(turn: Turn) {
  live change = (turn.after().scene.nose - turn.before.scene.nose).abs()

  <b class="verdict" class.true={turn.was_true()}>
    if turn.was_true() { "True −{@change}" } else { "Lie +{@change}" }
  </b>
}
