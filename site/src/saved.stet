// What's kept in the browser between visits.
import storage
import ./play { Play }
import ./progress { Progress }

live progress_slot = storage.slot("progress", Progress {})
live muted_slot = storage.slot("muted", false)

pub live so_far = @progress_slot.value
pub live is_muted = @muted_slot.value

pub fn record(play: Play) { @progress_slot.change(it => play.add_stars_to(edit it)) }

pub fn toggle_sound() { @muted_slot.set(not @is_muted) }
