// The state of the ravine that's being played.
import ./attempt { Attempt }
import ./line
import ./story

pub const time_in_spotlight = 3500ms
const time_to_speak = 500ms

pub var level = story.levels[0]
pub var attempt = Attempt(@level.ravine)
pub var steps = 0
pub var is_stopped = false

pub live cards = @attempt.now.cards
pub live current = line.current(@steps, @cards.size)
pub live is_across = @attempt.now.is_spanned()
pub live is_rolling = not @is_stopped and not @is_across and @cards.size > 1

// A card gets its full time in the spotlight, however it came to be there.
task roll_line {
  run while @is_rolling
  restart on @steps, @cards

  await sleep(time_in_spotlight)
  @steps += 1
}

pub fn stop_or_roll() { @is_stopped = not @is_stopped }

pub fn wind(distance: Int) { @steps += distance }

pub fn bring_to_spotlight(index: Int) { wind(line.steps_to(index, @steps, @cards.size)) }

// He finishes one sentence before he starts another, so a double click says only one card.
pub action speak() {
  skip if running

  index = @current else return
  if @is_across { return }
  @attempt.say(index)

  // The card that was next now has this index.
  @steps = index
  await sleep(time_to_speak)
}

pub fn take_back() {
  @steps = @attempt.turns.last()?.index else return
  @attempt.take_back()
}

pub fn start_over() {
  @attempt.start_over()
  @steps = 0
}
