// The list of ravines, with the stars won at each. Any of them can be played.
import icons { Icon }
import ../game
import ../level { Act }
import ../road
import ../saved
import ../story

pub view Playbill(on.pick: Int) {
  live story_stars = List.filled_by(story.levels.size, i => Int(saved.so_far.stars(i + 1))).sum()
  live encores = saved.so_far.listed(story.levels.size + 1)

  <p class="total">"{@story_stars} of the story’s {3 * story.levels.size} stars"</p>
  for act in Act.all {
    <section>
      <h3>{act.title}</h3>
      for i, it in story.levels key i {
        if it.heading == act.title {
          <Ticket number={i + 1} name={it.name} on.pick={on.pick(i + 1)}/>
        }
      }
    </section>
  }
  <section>
    <h3>"Encore"</h3>
    for number in @encores {
      name = if saved.so_far.stars(number) > 0 { road.name_at(number) } else { "The Open Road" }
      <Ticket number={number} name={name} on.pick={on.pick(number)}/>
    }
  </section>
}

view Ticket(number: Int, name: Str, on.pick) {
  live stars = saved.so_far.stars(number)

  <button
    class="plain ticket"
    aria-label="{number}. {name}, {@stars} of 3 stars"
    aria-current={if game.id == :numbered(number) { "true" }}
    on.click={on.pick()}
  >
    <span>"{number}. {name}"</span>
    <span class="stars">
      for star in 0..3 {
        <span class.won={star < @stars}><Icon name={icons.star}/></span>
      }
    </span>
  </button>
}
