// The flights that are open, and what's worked out from them.
import json { Json }
import storage
import ./input/invented { Story, invent_week }
import ./input/reader { read_sheet }
import ./rules/lanes { lanes_of }
import ./rules/totals { whole_days }
import ./rules/week { Turns, Week }
import ./input/sheet { Sheet }

// What was pasted is kept while an invented week is open, so that it's there to come back to.
pub data Settings { story: Story = :fog, pasted: Text = "", shows_pasted: Bool = false }
Settings is Json

// There are two slots on this key, because a slot keeps a value that it failed to save. One is
// written, and may hold such a value. The other is never written, so it has what's really there.
const settings_key = "knock-on"
live slot_to_write = storage.slot(settings_key, Settings {})
live found_on_reload = storage.slot(settings_key, Settings {})

live turns_slot = storage.slot("knock-on-turns", Turns {})

// Each tab has its own copy, so that another can't swap the week in the middle of an analysis.
pub var settings = @slot_to_write.value
pub var turns = @turns_slot.value

pub live title: Text = if @settings.shows_pasted { "Your flights" } else { @settings.story.title }

pub live sheet = if @settings.shows_pasted {
  read_sheet(@settings.pasted)
} else {
  Sheet { flights: invent_week(@settings.story) }
}

pub live week = Week(@sheet.flights, @turns)
pub live days = whole_days(@week)
pub live lanes = lanes_of(@week)

pub fn open_story(story: Story) {
  @settings = Settings { ..@settings, story, shows_pasted: false }
  @slot_to_write.change(it => it = Settings { ..it, story, shows_pasted: false })
}

pub fn open_pasted(take pasted: Text) {
  @settings = Settings { ..@settings, pasted, shows_pasted: true }
  @slot_to_write.change(it => it = Settings { ..it, pasted, shows_pasted: true })
}

// This leaves the saved text alone, since another tab may have pasted a newer one.
pub fn reopen_pasted() {
  @settings = Settings { ..@settings, shows_pasted: true }
  @slot_to_write.change(it => it = Settings { ..it, shows_pasted: true })
}

pub fn would_be_lost(pasted: Str) -> Bool {
  not pasted.is_blank() and pasted != @found_on_reload.value.pasted
}

pub fn set_turns(wanted: Turns) {
  @turns = wanted
  @turns_slot.set(wanted)
}
