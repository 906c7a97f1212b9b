// The list of ravines, with the stars won at each. Any of them can be played.
import icons { Icon }
import ../game
import ../high_road
import ../level { Act, Billing }
import ../open_road
import ../progress { Progress }
import ../ravine_id { RavineId, high_road_length }
import ../saved
import ../story

pub view Playbill(on.pick: RavineId) {
  live encores = saved.numbered_stars.listed(open_road.first_number)

  <Total road="the story" progress={saved.numbered_stars} ravines={story.levels.size}/>
  for act in Act.all {
    <section>
      <h3>{act.title}</h3>
      for i, it in story.levels key i {
        if it.billing == :act(act) {
          <Ticket id={:numbered(i + 1)} name={it.name} on.pick={on.pick(value)}/>
        }
      }
    </section>
  }
  <Total road="the High Road" progress={saved.high_road_stars} ravines={high_road_length}/>
  <section>
    <h3>{Billing.high_road.heading()}</h3>
    for number in 1..=high_road_length {
      <Ticket
        id={:high(number)}
        name={high_road.checked_level(number).name}
        on.pick={on.pick(value)}
      />
    }
  </section>
  <section>
    <h3>"Encore"</h3>
    for number in @encores {
      name = if saved.numbered_stars.stars(number) > 0 {
        open_road.name_at(number)
      } else {
        "The Open Road"
      }
      <Ticket id={:numbered(number)} name={name} on.pick={on.pick(value)}/>
    }
  </section>
}

view Total(road: Str, progress: Progress, ravines: Size) {
  <p class="total">"{progress.total(ravines)} of {road}’s {3 * ravines} stars"</p>
}

view Ticket(id: RavineId, name: Str, on.pick: RavineId) {
  live stars = saved.stars_at(id)

  <button
    class="plain ticket"
    aria-label="{id.label()}. {name}, {@stars} of 3 stars"
    aria-current={if id == game.id { "true" }}
    on.click={on.pick(id)}
  >
    <span>"{id.label()}. {name}"</span>
    <span class="stars">
      for star in 0..3 {
        <span class.won={star < @stars}><Icon name={icons.star}/></span>
      }
    </span>
  </button>
}
