// The timer that rolls the line of cards on by itself.
import ./game
import ./leaflets
import ./play { Play }

pub const time_in_spotlight = 3500ms
pub const time_to_glide = 550ms

var is_time_nearly_up = false

pub live is_rolling =
  not game.is_stopped and not game.is_across and game.cards.size > 1 and leaflets.shown is none

// The cards have set off for their next places, but the one that's leaving is still lit.
pub live is_setting_off = @is_rolling and @is_time_nearly_up

// A card gets its full time in the spotlight, however it came to be there. The cards set off half a
// glide before that's up, so that the light passes to the next card as it becomes the nearer.
task roll_line {
  run while @is_rolling
  restart on game.steps, game.cards

  // Time only winds the line on by a card. app.stet rules out the other moves.
  claim before Play.wind(_, distance) { distance == 1 }
  claim Play.new never called

  @is_time_nearly_up = false
  await sleep(time_in_spotlight - time_to_glide / 2)
  @is_time_nearly_up = true
  await sleep(time_to_glide / 2)
  game.let_card_pass()
}
