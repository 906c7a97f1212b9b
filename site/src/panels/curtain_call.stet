// What takes the place of the cards once he's across.
import icons { Icon }
import ../game
import ../level { Billing }
import ../progress { Award }

pub view CurtainCall(award: Award) {
  live truths = game.attempt.turns.count(turn => turn.was_true())
  live lies = game.attempt.turns.size - @truths

  <section class="curtain-call" aria-label="Result">
    <div class="result">
      <h2>
        if game.is_home { "Home at last" } else { "Across" }
        ", on {@lies.with_noun("lie", "lies")} and {@truths.with_noun("truth", "truths")}!"
      </h2>
      <Awards award={award}/>
    </div>
    <div class="choices">
      <button class="brass" autofocus on.click={game.go_on()}>
        if game.is_home { "Encore!" } else { "Next ravine" }
      </button>
      if game.is_home {
        <button class="high-road" on.click={game.take_high_road()}>
          <Icon name={icons.mountain}/>{Billing.high_road.heading()}
        </button>
      }
      <button on.click={game.play_again()}><Icon name={icons.rotate_ccw}/>"Play again"</button>
    </div>
  </section>
}

view Awards(award: Award) {
  live fewest = game.level.ravine.fewest

  <ul class="awards">
    <Star is_won={true} won="An exact fit" missed=""/>
    <Star
      is_won={award.is_brief}
      won="In only {@fewest} remarks"
      missed="It can be done in {@fewest}"
    />
    <Star is_won={award.is_unaided} won="Without a hint" missed="The cricket helped"/>
  </ul>
}

view Star(is_won: Bool, won: Str, missed: Str) {
  <li class.won={is_won}>
    <Icon name={icons.star}/>{if is_won { won } else { missed }}
  </li>
}
