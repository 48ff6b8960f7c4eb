// The screen on which a mission is flown.
import ./controls { Pad }
import ./dots { Dots }
import ./game
import ./sky { Sky }
import ./top_bar { TopBar }
import ./viewport

pub view Cockpit() {
  <div class="screen">
    <TopBar flight={game.flight}/>
    <div class="stage">
      <Sky mission={game.mission} camera={viewport.camera}>
        <Dots forecast={game.forecast} camera={viewport.camera}/>
      </Sky>
    </div>
    <div class="console">
      <div class="panel thrusters"><Pad/></div>
    </div>
  </div>
}
