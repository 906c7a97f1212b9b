import test_tabs { open_tab, wait }
import ./playing { lie_for_2, lie_for_3, say }

type FakeSpeaker {}

FakeSpeaker is Speaker {
  fn sound_note(self, _frequency: F64, _delay: F64, _ring: F64) {}
  fn hush(self) {}
}

with test_tabs, Speaker = FakeSpeaker {}

test "there's a note for each length that the nose passes, and none while the sound is off" {
  tab = open_tab("/")
  say(tab, lie_for_3)
  expect Speaker.sound_note.calls.size == 4
  tab.click("Turn sound off")
  say(tab, lie_for_2)
  expect Speaker.sound_note.calls.size == 4
}

test "turning the sound off cuts short the tune at a crossing" {
  tab = open_tab("/")
  for sentence in [lie_for_3, lie_for_2] { say(tab, sentence) }
  expect Speaker.sound_note.calls.any(call => call.args.delay > 3.0)
  expect Speaker.hush.calls.is_empty()
  tab.click("Turn sound off")
  expect Speaker.hush.calls.size == 1
}

test "the notes stop each time the sound goes off, wherever that's done, and only then" {
  tab = open_tab("/?ravine=3")
  is_done_elsewhere = each(false, true)
  for round in 1..=3 {
    notes = Speaker.sound_note.calls.size
    tab.click("Say it")
    wait(1s)
    expect Speaker.sound_note.calls.size > notes and Speaker.hush.calls.size == round - 1
    if is_done_elsewhere { tab.store(:local, "muted", "true") } else { tab.click("Turn sound off") }
    wait(100ms)
    expect Speaker.hush.calls.size == round
    tab.click("Turn sound on")
  }
}

test "coming back to an attempt plays no sound" {
  tab = open_tab("/?ravine=1")
  say(tab, lie_for_3)
  notes = Speaker.sound_note.calls.size
  tab.reload()
  for button in ["Ravines", "9. Echo Chasm, 0 of 3 stars"] { tab.click(button) }
  tab.back()
  wait(1s)
  expect playing.nose(tab) == "4 ft" and Speaker.sound_note.calls.size == notes
}

test "striking out is silent, unless it takes him across with the sound on" {
  tab = open_tab("/?ravine=3")
  tab.press("s")
  for _ in 0..5 {
    tab.press("space")
    wait(1s)
  }

  is_muted = each(false, true)
  if is_muted { tab.click("Turn sound off") }
  notes = Speaker.sound_note.calls.size
  tab.press_in("Strike out remark 1", "enter")
  expect playing.nose(tab) == "14 ft" and Speaker.sound_note.calls.size == notes
  tab.press_in("Strike out remark 3", "enter")
  expect playing.nose(tab) == "8 ft"
  expect Speaker.sound_note.calls.any(call => call.args.delay > 3.0) != is_muted
}
