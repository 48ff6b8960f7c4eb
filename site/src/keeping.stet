// The one mission that the browser keeps, which all of its tabs share.
import json { Json }
import page
import ./record { Record }

const key = "string-of-pearls.mission"
const area = page.StorageArea.local

data Kept { mission: Record? }
Kept is Json { is_saved = true }

// The record that this tab last kept or took up.
var own_record: Record? = read()

fn read_kept() -> Kept? { json.try_decode<Kept>(try Storage.get(area, key)) }

pub fn read() -> Record? { read_kept()?.mission }

// Keeps this tab's mission, or forgets it if that's none. A tab with nothing new to keep writes
// nothing, and one whose mission has ended leaves any other tab's alone.
pub fn keep(mission: Record?) {
  if mission == @own_record { return }
  if mission is none {
    if read() == @own_record { _ = Storage.set(area, key, none) }
    @own_record = none
  } else if Storage.set(area, key, json.encode(Kept { mission })) {
    @own_record = mission
  }
}
