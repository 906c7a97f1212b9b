// What's kept in the browser between visits.
import storage
import ./progress { Progress, Stars }

live progress_slot = storage.slot("progress", Progress {})

pub live so_far = @progress_slot.value

pub fn record(number: Int, stars: Stars) { @progress_slot.change(it => it.record(number, stars)) }
