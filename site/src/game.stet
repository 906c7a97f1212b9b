// The page's state: the play in progress, and the address, timers and dialogs around it.
import browser
import router
import ./play { Play }
import ./ravine_id { RavineId }
import ./road
import ./saved
import ./sound { Speaker }
import ./story

pub const time_in_spotlight = 3500ms
pub const time_to_glide = 550ms
const time_to_rest = 500ms

// A dialog that covers the game.
pub type Leaflet = playbill | help
type Motion = rolling | stopped | waiting_on_hint

// An address that names no ravine opens the first uncrossed one, and is then given its number.
live addressed: RavineId = id_in_address() else :numbered(saved.so_far.first_uncrossed())

var play = arrive_at(@addressed)
pub var is_link_invalid = false
pub var leaflet: Leaflet? = none
var motion = Motion.rolling
var is_time_nearly_up = false

tested claim id_in_address() == @play.id

pub live id = @play.id
pub live level = @play.level
pub live attempt = @play.attempt
pub live steps = @play.steps
pub live shown_hint = @play.shown_hint
pub live cards = @attempt.now.cards
pub live current = @play.current()
pub live is_across = @play.is_across()
pub live is_home = @id == :numbered(story.levels.size)
pub live award = @play.award()
pub live is_stopped = @motion != :rolling
pub live is_rolling = not @is_stopped and not @is_across and @cards.size > 1 and @leaflet is none

// The cards have set off for their next places, but the one that's leaving is still lit.
pub live is_setting_off = @is_rolling and @is_time_nearly_up

fn id_in_address() -> RavineId? { RavineId.parse(try router.query("ravine")) }

fn arrive_at(ravine: RavineId) -> Play { Play.resume(ravine, saved.bookmark_at(ravine)) }

task complete_address {
  run while id_in_address() is none

  @is_link_invalid = router.query("ravine") is not none
  router.replace("/?ravine={@addressed.label()}")
}

task follow_address {
  restart on @addressed

  if @id != @addressed { reopen() }
}

// Back can revive a whole page as it was left, though the attempt has been played on since.
task follow_revival {
  window.on_pageshow(event => if event.persisted {
    Speaker.hush()
    reopen()
  })
}

fn reopen() {
  @play = arrive_at(@addressed)
  tidy_up()
}

pub fn open(chosen: Leaflet) { @leaflet = chosen }

pub fn close_leaflet() { @leaflet = none }

pub fn go_to(chosen: RavineId) {
  close_leaflet()
  @is_link_invalid = false
  if chosen != @id { router.push("?ravine={chosen.label()}") } else if @is_across { play_again() }
}

pub fn go_on() {
  if rest_main_button.running { return }
  go_to(road.next_after(@id, saved.so_far))
  rest_main_button()
}

pub fn take_high_road() { go_to(:high(road.high_road_entrance(saved.on_high_road))) }

// The main button does nothing while this runs, so a double click counts as one press, and a result
// isn't skipped. A move that doesn't start it cuts it short, since the press after that is meant.
action rest_main_button() {
  restart if running

  await sleep(time_to_rest)
}

// A card gets its full time in the spotlight, however it came to be there. The cards set off half a
// glide before that's up, so that the light passes to the next card as it becomes the nearer.
task roll_line {
  run while @is_rolling
  restart on @steps, @cards

  // Time only winds the line on by a card. app.stet rules out the other moves.
  claim before Play.wind(_, distance) { distance == 1 }
  claim Play.new never called

  @is_time_nearly_up = false
  await sleep(time_in_spotlight - time_to_glide / 2)
  @is_time_nearly_up = true
  await sleep(time_to_glide / 2)
  @play.wind(1)
}

// A tune is set going all at once, so it would play on after the sound was turned off.
task keep_quiet {
  run while saved.is_muted

  Speaker.hush()
}

// What a move came to, and so what follows it. Each move below ends by naming its row. `changed` is
// for an attempt that has lost a remark or been given a hint.
table Outcome     | keeps_place: Bool | records_stars: Bool | rests_button: Bool | sounds: Bool {
  nothing_to_keep | false             | false               | false              | false
  changed         | true              | false               | false              | false
  spoke           | true              | false               | true               | true
  crossed         | true              | true                | true               | true
}

fn finish_move(outcome: Outcome) {
  if outcome.keeps_place { saved.keep_place(@play) }
  if outcome.records_stars { saved.record(@play) }
  if outcome.rests_button { rest_main_button() } else { rest_main_button.stop() }
  tidy_up()
  if outcome.sounds and not saved.is_muted and @attempt.turns.last() is some(turn) {
    sound.play(turn)
  }
}

// After a move or an arrival, the notice of a bad link goes, and a line that was waiting on a hint
// rolls on if the hint has gone.
fn tidy_up() {
  @is_link_invalid = false
  if @shown_hint is none and @motion == :waiting_on_hint { @motion = :rolling }
}

pub fn speak() {
  // A press doesn't first move the line to another card.
  claim never uses Play.wind

  if rest_main_button.running { return }
  if @play.speak() is none { return }
  finish_move(if @is_across { :crossed } else { :spoke })
}

// Without that remark, the later ones may be just enough to take him across.
pub fn strike_out(place: Int) {
  @play.strike_out(place)
  finish_move(if @is_across { :crossed } else { :changed })
}

pub fn take_back() { undo(() => @play.take_back()) }

pub fn start_over() { undo(() => @play.start_over()) }

// A key that has no remark to undo saves nothing, so that it can't replace another tab's attempt.
fn undo(unsay: fn()) {
  has_remark = not @is_across and not @attempt.turns.is_empty()
  unsay()
  finish_move(if has_remark { :changed } else { :nothing_to_keep })
}

pub fn ask_cricket() {
  @play.ask_cricket()
  if @shown_hint is some(:say(_)) and @motion == :rolling { @motion = :waiting_on_hint }
  finish_move(if @is_across { :nothing_to_keep } else { :changed })
}

pub fn play_again() {
  @play = @play.again()
  finish_move(:nothing_to_keep)
}

pub fn stop_or_roll() {
  @motion = if @is_stopped { :rolling } else { :stopped }
  finish_move(:nothing_to_keep)
}

pub fn wind(distance: Int) {
  @play.wind(distance)
  finish_move(:nothing_to_keep)
}

pub fn bring_to_spotlight(index: Int) {
  @play.bring_to_spotlight(index)
  finish_move(:nothing_to_keep)
}
