// The screen on which a mission is flown.
import icons
import ./aiming { AimingArea }
import ./approach_panel { ApproachPanel }
import ./burn_marks { BurnMarks }
import ./clock_panel { ClockPanel }
import ./comets { letter }
import ./commands
import ./controls { Pad }
import ./dots { Dots }
import ./game
import ./help { Help }
import ./orbit_panel { OrbitPanel }
import ./pass { Pass }
import ./plan_panel { PlanPanel }
import ./scenery { Scenery }
import ./sky { Sky }
import ./sound
import ./top_bar { Tool, TopBar }
import ./viewport
import ./wording { PlanState }

pub view Cockpit() {
  <Scenery tick={game.flight.tick}/>
  <div class="screen">
    <TopBar flight={game.flight}>
      <Tool
        label="Close-up"
        icon={if viewport.is_close_up { icons.zoom_out } else { icons.zoom_in }}
        aria-pressed={viewport.is_close_up}
        on.click={viewport.toggle_close_up()}
      />
      <Tool
        label="Sound"
        icon={if sound.is_on { icons.volume_2 } else { icons.volume_x }}
        aria-pressed={sound.is_on}
        on.click={sound.toggle()}
      />
      <Tool label="How to fly" icon={icons.circle_question_mark} on.click={commands.open_help()}/>
      <Tool label="End mission" icon={icons.flag} on.click={game.end_mission()}/>
    </TopBar>
    <div class="stage">
      <Sky mission={game.mission} camera={viewport.camera}>
        <Dots forecast={game.forecast} camera={viewport.camera} is_planned={game.has_plan}/>
        if game.marked_pass is some(pass) {
          <Pass
            pass={pass}
            will_dock={game.forecast.will_dock}
            flight={game.flight}
            camera={viewport.camera}
          />
        }
        <BurnMarks plan={game.plan} forecast={game.forecast} camera={viewport.camera}/>
      </Sky>
      if game.is_paused { <p class="stopped">"Clock stopped · planning is free"</p> }
      <AimingArea/>
    </div>
    <Radio/>
    // A click leaves the focus alone, so that Space still works the clock and not that button.
    <div class="console" on.mousedown.prevent={}>
      <div class="panel burns"><PlanPanel/></div>
      <div class="panel orbit">
        <OrbitPanel
          probe={game.forecast.after_burns.probe}
          forecast={game.forecast}
          is_planned={game.has_plan}
        />
      </div>
      <div class="panel approach">
        if game.gauged is some(approach) { <ApproachPanel approach={approach}/> }
      </div>
      <div class="panel thrusters"><Pad/></div>
      <div class="panel time"><ClockPanel/></div>
    </div>
  </div>
  if commands.is_help_open { <Help on.close={commands.close_help()}/> }
}

fn plan_state() -> PlanState {
  if not game.has_plan { return :empty }
  if game.is_paused { :drafted } else { :under_way }
}

view Radio() {
  live tone = game.advice.map(wording.tone)

  <p class="radio" role="status" class.gentle={@tone == :gentle} class.urgent={@tone == :urgent}>
    if not game.has_plan and game.flight.docked_at() is some(fragment) {
      <b>"Sample {letter(fragment)} is aboard. "</b>
    }
    if game.advice is some(advice) { {wording.words(advice, plan_state())} }
  </p>
}
