// The mission's progress and supplies, along the top of the screen.
import icons { Icon }
import ./comets
import ./flight { Flight }
import ./words

pub view TopBar(flight: Flight, children: view()) {
  live ticks_left = flight.comet.last_tick() - flight.tick

  <header>
    <h1>{flight.comet.title}</h1>
    <Samples flight={flight}/>
    <dl>
      <Supply
        name="Fuel"
        left={flight.fuel}
        full={flight.comet.fuel}
        amount={words.puffs(flight.fuel)}
      />
      <Supply
        name="Battery"
        left={@ticks_left}
        full={flight.comet.last_tick()}
        amount={words.orbits(@ticks_left)}
      />
    </dl>
    <div class="tools" on.mousedown.prevent={}>children()</div>
  </header>
}

// A button for the end of the bar. Its label is only shown where there's room.
pub view Tool(label: Str, icon: icons.Drawing, ...button) {
  <button class="ghost" aria-label={label} ...><Icon name={icon}/><span>{label}</span></button>
}

view Samples(flight: Flight) {
  <div
    class="samples"
    role="img"
    aria-label="{flight.samples.size} of {flight.fragments.size} samples"
  >
    for fragment in 0..flight.fragments.size {
      <span class.collected={flight.has_sampled(fragment)}>{comets.letter(fragment)}</span>
    }
  </div>
}

view Supply(name: Literal, left: Int, full: Int, amount: Str) {
  <div class="supply" class.low={left * 5 < full} data-supply={name}>
    <dt>{name}</dt>
    <dd style.background-size="{left * 100 / full}% 3px, 100% 3px">{amount}</dd>
  </div>
}
