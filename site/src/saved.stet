// What's kept in the browser between visits.
import json
import storage
import ./play { Bookmark, Play }
import ./progress { Progress, Stars }
import ./ravine_id { RavineId }

// The story and the open road share these stars, as they share one run of numbers.
live numbered_slot = storage.slot("progress", Progress {})

// This has its own key, since a tab from before the High Road would drop a new field as it saved.
live high_road_slot = storage.slot("high-road", Progress {})
live muted_slot = storage.slot("muted", false)

pub live numbered_stars = @numbered_slot.value
pub live high_road_stars = @high_road_slot.value
pub live is_muted = @muted_slot.value

pub fn stars_at(id: RavineId) -> Stars {
  match id {
    :numbered(number) => @numbered_stars.stars(number)
    :high(number) => @high_road_stars.stars(number)
  }
}

pub fn record(play: Play) {
  match play.id {
    :numbered(_) => @numbered_slot.change(it => play.add_stars_to(edit it))
    :high(_) => @high_road_slot.change(it => play.add_stars_to(edit it))
  }
}

pub fn toggle_sound() { @muted_slot.set(not @is_muted) }

// Each ravine has its own key, so that neither damage nor another tab's save can reach the rest.
// These aren't slots, since a tab doesn't follow what the others keep.
fn bookmark_key(id: RavineId) -> Text { "attempt/{id.label()}" }

pub fn bookmark_at(id: RavineId) -> Bookmark? {
  json.try_decode<Bookmark>(try Storage.get(:local, bookmark_key(id)))
}

// Saves an unfinished attempt, or removes one that has ended.
pub fn keep_place(play: Play) {
  // It touches no stars, and no other ravine's attempt.
  claim before Storage.set(_, key, _) { key == "attempt/{play.id.label()}" }

  (key, bookmark) = (bookmark_key(play.id), play.bookmark())
  if Storage.set(:local, key, bookmark.map(it => json.encode(it))) { return }

  // If a hint can't be saved, the attempt mustn't come back without it.
  if bookmark?.had_hint == true and bookmark_at(play.id)?.had_hint == false {
    _ = Storage.set(:local, key, none)
  }
}
