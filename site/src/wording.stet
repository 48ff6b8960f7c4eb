// How the advice is put to the player: its tone, and its words.
import ./advice { Advice }
import ./comets { letter }

pub type Tone = plain | gentle | urgent

pub fn tone(advice: Advice) -> Tone {
  match advice {
    :set_out(_, _) | :missing(_) | :receding(_, _) | :on_course(_) => :plain
    :hold_on | :hold_for_burn | :too_fast(_) => :plain
    :docking(_) | :docking_later(_) => :gentle
    :brake(_) | :brake_or_pass(_, _, _) => :urgent
    :fuel_set_aside | :adrift | :stranded | :marooned => :urgent
  }
}

// A plan that has puffs in it is drafted while the clock is stopped, and under way while it runs.
pub type PlanState = empty | drafted | under_way

pub fn words(advice: Advice, plan: PlanState) -> Text {
  match advice {
    :set_out(target, true) =>
      "{letter(target)} lies ahead. To get ahead, slow down: tap Back ← and watch the dots."
    :set_out(target, false) =>
      "{letter(target)} lies behind. To fall behind, speed up: tap Forward → and watch the dots."
    :missing(target) => "The dots miss {letter(target)}. Nudge them into its ring."
    :receding(target, true) => "This orbit is higher and slower, so you'd fall away from {letter(target)}. Try Back ← instead."
    :receding(target, false) => "This orbit is lower and faster, so you'd run away from {letter(target)}. Try Forward → instead."
    :on_course(target) =>
      "On course for {letter(target)}, but too fast to dock. Brake once you're in its ring."
    :hold_on => "Hold on. The probe will slow down by itself, and that's free."
    :hold_for_burn => "Hold on. The probe will be slower after its next burn, but still too fast."
    :too_fast(target) =>
      "That's too fast to dock with {letter(target)}. Plan more braking in its ring."
    :brake(thruster) => "Brake now: tap {thruster.label} {thruster.arrow}"
    :brake_or_pass(thruster, passing, target) => "Brake now, or you'll pass {letter(passing)} and dock with {letter(target)}: tap {thruster.label} {thruster.arrow}"
    :docking(target) if plan == :under_way =>
      "Hands off. The probe will fly its plan and dock with {letter(target)}."
    :docking(target) if plan == :drafted =>
      "That will dock with {letter(target)}. Press Space or Fire."
    :docking(target) => "Hands off. The probe will coast in and dock with {letter(target)}."
    :docking_later(thruster) =>
      "It will dock next time round. To dock now, tap {thruster.label} {thruster.arrow}"
    :fuel_set_aside => "The last of the fuel is set aside for a burn that won't fire."
    :adrift | :stranded if plan == :under_way =>
      "The plan will empty the tank, with no docking in sight."
    :adrift if plan == :drafted => "That would empty the tank, with no docking in sight."
    :adrift => "The tank is empty, with no docking in sight. Coast on in hope, or retry the hop."
    :stranded if plan == :drafted => "That would empty the tank without docking."
    :stranded => "The tank is empty. Retry the hop, or end the mission."
    :marooned => "The tank is empty, so there's no leaving. End the mission."
  }
}
