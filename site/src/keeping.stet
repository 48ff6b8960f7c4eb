// The session that's being played, and what the browser keeps of the game: one mission and the best
// scores, which all of its tabs share. The session is here so that no other file can change it
// without its being kept.
import json { Json }
import page
import storage
import ./bests { Bests }
import ./comets { Comet }
import ./flight { Flight }
import ./record { Record, record_of }
import ./session { Session }

const mission_key = "string-of-pearls.mission"
const bests_key = "string-of-pearls.bests"

// A crash can take a minute of saves from `:local`. This area puts them back, a moment after the
// next page opens.
const area = page.StorageArea.unsent

// When a mission ends, this is written with none, so that the ending has a time too.
data Kept { at: Moment, mission: Record? }
Kept is Json { is_saved = true }

var opened_at = Clock.now()
var has_played = false

// The record that this tab last kept or took up.
var own_record: Record? = read()

pub var session = kept_session()

live recovery = storage.watch(mission_key, on.outside_change: recover())

// Changes the session, keeps it, and returns the closure's result.
pub fn change<R: Owned>(make_change: fn(edit Session) -> R) -> R {
  outcome = make_change(edit @session)
  keep()
  outcome
}

// Passes a tick. That happens too often to keep each one, so it's only kept if it fires a burn or
// stops the clock, and a crash loses just the coasting.
pub fn tick() {
  fuel = @session.mission.flight.fuel
  _ = @session.tick()
  if @session.is_paused or @session.mission.flight.fuel < fuel { keep() }
}

fn read_kept() -> Kept? { json.try_decode<Kept>(try Storage.get(area, mission_key)) }

fn read() -> Record? { read_kept()?.mission }

fn kept_session() -> Session { read()?.replay() else Session() }

fn write(mission: Record?) -> Bool {
  Storage.set(area, mission_key, json.encode(Kept { at: Clock.now(), mission }))
}

// Keeps this tab's mission, or forgets it if none is under way. A tab with nothing new to keep
// writes nothing, and one whose mission has ended leaves any other tab's alone.
fn keep() {
  mission = record_of(@session)
  if mission == @own_record { return }
  @has_played = true
  if mission is none {
    // Storage that's too full to take a write can still be emptied.
    if read() == @own_record and not write(none) { _ = Storage.set(area, mission_key, none) }
    @own_record = none
  } else if write(mission) {
    @own_record = mission
  }
}

// Takes up what has come into storage since this tab opened, if it was written before then, and so
// has been put back after a crash. Anything later is another tab's play.
fn recover() {
  if @has_played or not @session.is_paused { return }
  kept = read_kept() else return
  if kept.at >= @opened_at { return }
  @own_record = kept.mission
  @session = kept_session()
}

live saved_bests = storage.slot(bests_key, Bests {}, area: area)

// Earlier pages saved their bests in `:local`. Those are only read, since copying them as the page
// opens could overwrite a better one that a crash has yet to give back.
live older_bests = storage.slot(bests_key, Bests {}, area: :local)

// The fewest puffs that a complete mission to this comet has used.
pub fn best(comet: Comet) -> Int? { @saved_bests.value.best_with(@older_bests.value, comet) }

data NothingToSave {}

// Saves the flight's score if it's a new best, and returns whether it is. A best that couldn't be
// saved before is tried again either way.
pub fn enter_score(flight: Flight) -> Bool {
  (older, has_unsaved_best) = (@older_bests.value, @saved_bests.has_failed)
  @saved_bests.change(bests => {
    is_new_best = bests.enter(flight, older: older)

    // Unless this fails, the slot saves even what hasn't changed, and warns if it can't.
    if not is_new_best and not has_unsaved_best { fail NothingToSave {} }
    is_new_best
  }) catch NothingToSave(_) {
    false
  }
}
