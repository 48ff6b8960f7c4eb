// The screen on which a mission is flown.
import icons { Icon }
import ./approach_panel { ApproachPanel }
import ./clock_panel { ClockPanel }
import ./controls { Pad }
import ./dots { Dots }
import ./game
import ./orbit_panel { OrbitPanel }
import ./pass { Pass }
import ./scenery { Scenery }
import ./sky { Sky }
import ./top_bar { TopBar }
import ./viewport

pub view Cockpit() {
  <Scenery tick={game.flight.tick}/>
  <div class="screen">
    <TopBar flight={game.flight}>
      <button class="ghost" on.click={game.end_mission()}>
        <Icon name={icons.flag}/>"End mission"
      </button>
    </TopBar>
    <div class="stage">
      <Sky mission={game.mission} camera={viewport.camera}>
        <Dots forecast={game.forecast} camera={viewport.camera} is_planned={game.has_plan}/>
        if game.forecast.pass is some(pass) and game.advice is not some(:set_out(_, _)) {
          <Pass
            pass={pass}
            will_dock={game.forecast.will_dock}
            flight={game.flight}
            camera={viewport.camera}
          />
        }
      </Sky>
    </div>
    <Radio/>
    // A click leaves the focus alone, so that Space still works the clock and not that button.
    <div class="console" on.mousedown.prevent={}>
      <div class="panel orbit">
        <OrbitPanel
          probe={game.planned_flight.probe}
          forecast={game.forecast}
          is_planned={game.has_plan}
        />
      </div>
      <div class="panel approach">
        if game.target is some(approach) { <ApproachPanel approach={approach}/> }
      </div>
      <div class="panel thrusters"><Pad/></div>
      <div class="panel time"><ClockPanel/></div>
    </div>
  </div>
}

view Radio() {
  <p
    class="radio"
    role="status"
    class.gentle={game.advice is some(:docking(_) | :docking_later(_))}
    class.urgent={game.advice is some(:brake(_) | :stranded)}
  >
    if game.advice is some(advice) { {advice.words(game.has_plan)} }
  </p>
}
