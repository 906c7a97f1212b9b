// The play in progress: arriving at a ravine, the player's moves there, and going on to another.
import browser
import ./address
import ./leaflets
import ./play { Play }
import ./ravine_id { RavineId }
import ./road
import ./saved
import ./sound { Speaker }
import ./story

const time_to_rest = 500ms

// Whether the line may roll on by itself, which is line_clock.stet's work.
type Motion = rolling | stopped | waiting_on_hint

var play = arrive_at(address.ravine)
var motion = Motion.rolling

tested claim address.named_ravine() == @play.id

pub live id = @play.id
pub live level = @play.level
pub live attempt = @play.attempt
pub live steps = @play.steps
pub live shown_hint = @play.shown_hint
pub live cards = @attempt.now.cards
pub live current = @play.current()
pub live is_across = @play.is_across()
pub live is_home = @id == :numbered(story.levels.size)
pub live award = @play.award()
pub live is_stopped = @motion != :rolling

fn arrive_at(ravine: RavineId) -> Play { Play.resume(ravine, saved.bookmark_at(ravine)) }

task follow_address {
  restart on address.ravine

  if @id != address.ravine { reopen() }
}

// Back can revive a whole page as it was left, though the attempt has been played on since.
task follow_revival {
  window.on_pageshow(event => if event.persisted {
    Speaker.hush()
    reopen()
  })
}

fn reopen() {
  @play = arrive_at(address.ravine)
  tidy_up()
}

// What a move came to, and so what follows it. Each move below ends by naming its row. `changed` is
// for an attempt that has lost a remark or been given a hint.
table Outcome     | keeps_place: Bool | records_stars: Bool | rests_button: Bool | sounds: Bool {
  nothing_to_keep | false             | false               | false              | false
  changed         | true              | false               | false              | false
  spoke           | true              | false               | true               | true
  crossed         | true              | true                | true               | true
}

fn finish_move(outcome: Outcome) {
  if outcome.keeps_place { saved.keep_place(@play) }
  if outcome.records_stars { saved.record(@play) }
  if outcome.rests_button { rest_main_button() } else { rest_main_button.stop() }
  tidy_up()
  if outcome.sounds and @attempt.turns.last() is some(turn) { sound.play(turn) }
}

// The main button does nothing while this runs, so a double click counts as one press, and a result
// isn't skipped. A move that doesn't start it cuts it short, since the press after that is meant.
action rest_main_button() {
  restart if running

  await sleep(time_to_rest)
}

// After a move or an arrival, the notice of a bad link goes, and a line that was waiting on a hint
// rolls on if the hint has gone.
fn tidy_up() {
  address.dismiss_notice()
  if @shown_hint is none and @motion == :waiting_on_hint { @motion = :rolling }
}

pub fn speak() {
  // A press doesn't first move the line to another card.
  claim never uses Play.wind

  if rest_main_button.running { return }
  if @play.speak() is none { return }
  finish_move(if @is_across { :crossed } else { :spoke })
}

// Without that remark, the later ones may be just enough to take him across.
pub fn strike_out(place: Int) {
  @play.strike_out(place)
  finish_move(if @is_across { :crossed } else { :changed })
}

pub fn take_back() { undo(() => @play.take_back()) }

pub fn start_over() { undo(() => @play.start_over()) }

// A key that has no remark to undo saves nothing, so that it can't replace another tab's attempt.
fn undo(unsay: fn()) {
  has_remark = not @is_across and not @attempt.turns.is_empty()
  unsay()
  finish_move(if has_remark { :changed } else { :nothing_to_keep })
}

pub fn ask_cricket() {
  @play.ask_cricket()
  if @shown_hint is some(:say(_)) and @motion == :rolling { @motion = :waiting_on_hint }
  finish_move(if @is_across { :nothing_to_keep } else { :changed })
}

pub fn play_again() {
  @play = @play.again()
  finish_move(:nothing_to_keep)
}

pub fn stop_or_roll() {
  @motion = if @is_stopped { :rolling } else { :stopped }
  finish_move(:nothing_to_keep)
}

pub fn wind(distance: Int) {
  @play.wind(distance)
  finish_move(:nothing_to_keep)
}

pub fn bring_to_spotlight(index: Int) {
  @play.bring_to_spotlight(index)
  finish_move(:nothing_to_keep)
}

// This is the clock's doing, and no move of the player's, so nothing follows it.
pub fn let_card_pass() { @play.wind(1) }

pub fn go_to(chosen: RavineId) {
  leaflets.close()
  address.dismiss_notice()
  if chosen != @id { address.go_to(chosen) } else if @is_across { play_again() }
}

pub fn go_on() {
  if rest_main_button.running { return }
  go_to(road.next_after(@id, saved.numbered_stars))
  rest_main_button()
}

pub fn take_high_road() { go_to(:high(road.high_road_entrance(saved.high_road_stars))) }
