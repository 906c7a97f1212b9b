// What's kept in the browser between visits.
import storage
import ./progress { Progress, Stars }

live progress_slot = storage.slot("progress", Progress {})
live muted_slot = storage.slot("muted", false)

pub live so_far = @progress_slot.value
pub live is_muted = @muted_slot.value

pub fn record(number: Int, stars: Stars) { @progress_slot.change(it => it.record(number, stars)) }

pub fn toggle_sound() { @muted_slot.set(not @is_muted) }
