import test_tabs { open_tab }
import ./playing { lie_for_2, lie_for_3, say }

type FakeSpeaker {}

FakeSpeaker is Speaker {
  fn sound_note(self, _frequency: F64, _delay: F64, _ring: F64) {}
}

with test_tabs, Speaker = FakeSpeaker {}

test "there's a note for each length that the nose passes, and none while the sound is off" {
  tab = open_tab("/")
  say(tab, lie_for_3)
  expect Speaker.sound_note.calls.size == 4
  tab.click("Turn sound off")
  say(tab, lie_for_2)
  expect Speaker.sound_note.calls.size == 4
}
