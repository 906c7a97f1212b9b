// What's kept in the browser between visits.
import json
import storage
import ./play { Bookmark, Play }
import ./progress { Progress }

live progress_slot = storage.slot("progress", Progress {})
live muted_slot = storage.slot("muted", false)

pub live so_far = @progress_slot.value
pub live is_muted = @muted_slot.value

pub fn record(play: Play) { @progress_slot.change(it => play.add_stars_to(edit it)) }

pub fn toggle_sound() { @muted_slot.set(not @is_muted) }

// Each ravine has its own key, so that neither damage nor another tab's save can reach the rest.
// These aren't slots, since a tab doesn't follow what the others keep.
fn bookmark_key(number: Int) -> Text { "attempt/{number}" }

pub fn bookmark_at(number: Int) -> Bookmark? {
  json.try_decode<Bookmark>(try Storage.get(:local, bookmark_key(number)))
}

// Saves an unfinished attempt, or removes one that has ended.
pub fn keep_place(play: Play) {
  // It touches no stars, and no other ravine's attempt.
  claim before Storage.set(_, key, _) { key == "attempt/{play.number}" }

  (key, bookmark) = (bookmark_key(play.number), play.bookmark())
  if Storage.set(:local, key, bookmark.map(it => json.encode(it))) { return }

  // If a hint can't be saved, the attempt mustn't come back without it.
  if bookmark?.had_hint == true and bookmark_at(play.number)?.had_hint == false {
    _ = Storage.set(:local, key, none)
  }
}
