// A close-up of the fragment that the probe is making for or braking for, with the two figures that
// decide a docking.
import icons { Icon }
import ./camera { Camera, moved_to }
import ./comets { letter }
import ./flight { Approach, docking_distance, docking_speed }
import ./pieces { Rock }
import ./words

const scope = Camera { scale: 0.12 }
const scope_range = 450.0

// The line from the probe shows how far it moves in this time, at its present speed.
const line_seconds = 1500.0

pub view ApproachPanel(approach: Approach) {
  <div class="approach">
    <Scope approach={approach}/>
    <dl>
      <Gauge
        name="Distance to {letter(approach.fragment)}"
        reading={words.distance(approach.distance())}
        limit={words.distance(docking_distance)}
        is_met={approach.is_near()}
      />
      <Gauge
        name="Relative speed"
        reading={words.speed(approach.speed())}
        limit={words.speed(docking_speed)}
        is_met={approach.is_slow()}
      />
    </dl>
  </div>
}

view Gauge(name: Str, reading: Str, limit: Str, is_met: Bool) {
  <div class="gauge" class.met={is_met}>
    <dt>{name}</dt>
    <dd class="reading">
      {reading} if is_met { <Icon name={icons.check}/> }
    </dd>
    <dd class="limit">"Dock within {limit}"</dd>
  </div>
}

// A probe that's out of the scope's range waits at its rim, in the direction where it lies.
view Scope(approach: Approach) {
  live probe = scope.place(approach.offset().limited_to(scope_range))
  live motion = scope.place((approach.relative_velocity() * line_seconds).limited_to(scope_range))

  <svg
    class="scope"
    viewBox="-62 -62 124 124"
    role="img"
    aria-label="A close-up of {letter(approach.fragment)}"
  >
    <path class="sights" d="M -62 0 H 62 M 0 -62 V 62"/>
    <circle class="ring" class.met={approach.is_near()} r={docking_distance * scope.scale}/>
    <Rock fragment={approach.fragment} radius={13.0}/>
    <g
      class="blip"
      class.met={approach.is_slow()}
      class.far={approach.distance() > scope_range}
      transform={moved_to(@probe)}
    >
      <path d="M 0,0 L {@motion.coordinates()}"/>
      <circle r="4"/>
    </g>
  </svg>
}
