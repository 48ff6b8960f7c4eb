// The screen on which a mission is flown.
import ./clock_panel { ClockPanel }
import ./controls { Pad }
import ./dots { Dots }
import ./game
import ./sky { Sky }
import ./top_bar { TopBar }
import ./viewport

pub view Cockpit() {
  <div class="screen">
    <TopBar flight={game.flight}/>
    <div class="stage">
      <Sky mission={game.mission} camera={viewport.camera}>
        <Dots forecast={game.forecast} camera={viewport.camera} is_planned={game.has_plan}/>
      </Sky>
    </div>
    // A click leaves the focus alone, so that Space still works the clock and not that button.
    <div class="console" on.mousedown.prevent={}>
      <div class="panel thrusters"><Pad/></div>
      <div class="panel time"><ClockPanel/></div>
    </div>
  </div>
}
