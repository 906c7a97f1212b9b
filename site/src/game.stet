// The state of the ravine that's being played.
import router
import ./attempt { Attempt }
import ./hint { Hint, hint_for }
import ./line
import ./progress { Award }
import ./road
import ./saved
import ./sound
import ./story

pub const time_in_spotlight = 3500ms
const time_to_breathe = 500ms

// A dialog that covers the game.
pub type Leaflet = playbill | help
type Motion = rolling | stopped | waiting_on_hint

// This is read just once, or the page would leave a ravine as soon as it was crossed.
var resumed = saved.so_far.first_uncrossed()
live addressed = number_in_address() else @resumed

pub var number = @addressed
pub var level = road.level_at(@number)
pub var attempt = Attempt(@level.ravine)
pub var steps = 0
pub var shown_hint: Hint? = none
pub var leaflet: Leaflet? = none
var had_hint = false
var motion = Motion.rolling

pub live cards = @attempt.now.cards
pub live current = line.current(@steps, @cards.size)
pub live is_across = @attempt.now.is_spanned()
pub live is_home = @number == story.levels.size
pub live award = Award.won_by(@attempt, @had_hint)
pub live is_stopped = @motion != :rolling
pub live is_rolling = not @is_stopped and not @is_across and @cards.size > 1 and @leaflet is none

fn number_in_address() -> Int? {
  asked = try (try router.query("ravine")).to_int()
  if 1 <= asked < Int.max_value() { asked } else { none }
}

task follow_address {
  restart on @addressed

  if @number == @addressed { return }
  @number = @addressed
  @level = road.level_at(@number)
  begin()
}

pub fn begin() {
  drop_hint()
  @attempt = Attempt(@level.ravine)
  @had_hint = false
  @steps = 0
}

pub fn open(chosen: Leaflet) { @leaflet = chosen }

pub fn close_leaflet() { @leaflet = none }

pub fn go_to(chosen: Int) {
  close_leaflet()
  if chosen != @number { router.push("?ravine={chosen}") } else if @is_across { begin() }
}

pub fn go_on() {
  if draw_breath.running { return }
  go_to(@number + 1)
  draw_breath()
}

// The main button does nothing while this runs, so a double click counts as one press.
action draw_breath() {
  restart if running

  await sleep(time_to_breathe)
}

// A card gets its full time in the spotlight, however it came to be there.
task roll_line {
  run while @is_rolling
  restart on @steps, @cards

  await sleep(time_in_spotlight)
  @steps += 1
}

pub fn stop_or_roll() {
  @motion = if @is_stopped { :rolling } else { :stopped }
}

pub fn wind(distance: Int) { @steps += distance }

pub fn bring_to_spotlight(index: Int) { wind(line.steps_to(index, @steps, @cards.size)) }

pub fn speak() {
  index = @current else return
  if @is_across or draw_breath.running { return }
  drop_hint()
  @attempt.say(index)
  if @award is some(award) { saved.record(@number, award.stars()) }

  // The card that was next now has this index.
  @steps = index
  draw_breath()
  if not saved.is_muted and @attempt.turns.last() is some(turn) { sound.play(turn) }
}

pub fn take_back() {
  @steps = @attempt.turns.last()?.index else return
  drop_hint()
  @attempt.take_back()
}

pub fn start_over() {
  drop_hint()
  @attempt.start_over()
  @steps = 0
}

pub fn ask_cricket() {
  if @is_across { return }
  answer = hint_for(@attempt)
  @shown_hint = answer
  @had_hint = true
  if answer is :say(index) {
    bring_to_spotlight(index)
    if @motion == :rolling { @motion = :waiting_on_hint }
  }
}

fn drop_hint() {
  @shown_hint = none
  if @motion == :waiting_on_hint { @motion = :rolling }
}
