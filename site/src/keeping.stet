// The one mission that the browser keeps, which all of its tabs share.
import json { Json }
import page
import ./record { Record }

pub const key = "string-of-pearls.mission"

// A crash can take a minute of saves from `:local`. This area puts them back, a moment after the
// next page opens.
pub const area = page.StorageArea.unsent

// When a mission ends, this is written with none, so that the ending has a time too.
data Kept { at: Moment, mission: Record? }
Kept is Json { is_saved = true }

var opened_at = Clock.now()
var has_played = false

// The record that this tab last kept or took up.
var own_record: Record? = read()

fn read_kept() -> Kept? { json.try_decode<Kept>(try Storage.get(area, key)) }

pub fn read() -> Record? { read_kept()?.mission }

fn write(mission: Record?) -> Bool {
  Storage.set(area, key, json.encode(Kept { at: Clock.now(), mission }))
}

// Keeps this tab's mission, or forgets it if that's none. A tab with nothing new to keep writes
// nothing, and one whose mission has ended leaves any other tab's alone.
pub fn keep(mission: Record?) {
  if mission == @own_record { return }
  @has_played = true
  if mission is none {
    // Storage that's too full to take a write can still be emptied.
    if read() == @own_record and not write(none) { _ = Storage.set(area, key, none) }
    @own_record = none
  } else if write(mission) {
    @own_record = mission
  }
}

// Returns whether this tab should take up what has come into storage since it opened. If that was
// written before then, it's been put back after a crash. Otherwise it's another tab's play.
pub fn accept_recovery() -> Bool {
  kept = read_kept() else return false
  if @has_played or kept.at >= @opened_at { return false }
  @own_record = kept.mission
  true
}
