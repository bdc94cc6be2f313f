// A route from above, with the snow building up behind its plows.
import ../board_store
import ../playback
import ../rules/model { Route, Storm }
import ../rules/motion { Team, Wait }
import ../rules/service { Cover, Service }

const lane_pixels = 17

// Each plow trails the one to its left by this much, and throws that one's snow farther right.
const stagger_pixels = 20

pub view Road(route: Route, service: Service) {
  match service {
    :covered(cover) => <PlowedRoad route={route} cover={cover}/>
    :uncovered(missing) => <p
      class="buried"
      style.min-height="{2 * route.lanes * lane_pixels + 14}px"
    >
      if route.lanes == 1 {
        "Nobody is plowing this road."
      } else {
        "This road needs {route.lanes} plows side by side, and has {route.lanes - missing}."
      }
    </p>
  }
}

view PlowedRoad(route: Route, cover: Cover) {
  live teams = motion.teams_at(cover, playback.minute)
  live waits = motion.waits_at(cover, playback.minute)

  <div class="scene" role="img" aria-label="Plows going out and back on {route.name}">
    <Shed is_busy={@teams.any(team => team.is_refilling)}/>
    <div class="road">
      <Carriageway route={route} teams={@teams} waits={@waits} is_homeward={true}/>
      <Carriageway route={route} teams={@teams} waits={@waits} is_homeward={false}/>
    </div>
  </div>
}

// The circuit is drawn as a straight line that's twice as wide as the picture. Each carriageway
// shows its own half, and the style sheet turns the homeward one round.
view Carriageway(route: Route, teams: [Team], waits: [Wait], is_homeward: Bool) {
  live start = if is_homeward { -100 } else { 0 }

  <svg class="carriageway" class.homeward={is_homeward} height={route.lanes * lane_pixels}>
    <linearGradient
      id="snow-{Int(route.id)}-{@start}"
      gradientUnits="userSpaceOnUse"
      x1="{@start}%"
      x2="{@start + 200}%"
    >
      for index, wait in waits key index {
        <stop
          offset={wait.place}
          stop-color="#e9f4ff"
          stop-opacity={whiteness(wait.minutes, board_store.board.storm)}
        />
      }
    </linearGradient>
    for lane in 0..route.lanes {
      <g transform="translate({-lane * stagger_pixels} {lane * lane_pixels})">
        if lane > 0 { <line class="marking" x2="200%"/> }
        <rect width="200%" height={lane_pixels} fill="url(#snow-{Int(route.id)}-{@start})"/>
        for index, team in teams key index {
          <Plow percent={F64(@start) + team.place * 200.0} is_away={team.is_refilling}/>
        }
      </g>
    }
  </svg>
}

// The asphalt is half hidden at about half an inch.
fn whiteness(minutes: F64, storm: Storm) -> F64 {
  inches = F64(storm.inches_an_hour.units) / 10.0 * min(minutes / 60.0, F64(storm.hours))
  1.0 - (-inches / 0.8).exp()
}

view Plow(percent: F64, is_away: Bool) {
  <svg class="plow" class.away={is_away} x="{percent}%">
    <rect x="-31" y="3" width="19" height="11" rx="1.5" fill="#d9660a"/>
    <rect x="-29" y="5" width="15" height="7" rx="3" fill="#f3ead9"/>
    <rect x="-12" y="3.5" width="9" height="10" rx="2" fill="#ff8a1f"/>
    <rect x="-7.5" y="4.5" width="2" height="8" fill="#16263d"/>
    <path d="M2 1.5 L-2 15.5" stroke="#ffc933" stroke-width="3" stroke-linecap="round"/>
  </svg>
}

view Shed(is_busy: Bool) {
  <svg class="shed" class.busy={is_busy} viewBox="0 0 48 48">
    <path d="M5 30 Q9 6 24 3 Q39 6 43 30 Z" fill="#a9805a"/>
    <path d="M11.5 13 Q16 4.5 24 3 Q32 4.5 36.5 13 Q30 17 24 13 Q18 17 11.5 13" fill="#e3edf9"/>
    <rect x="4" y="29" width="40" height="6" rx="1" fill="#8793a5"/>
    <rect class="door" x="18" y="20" width="12" height="15" rx="1.5"/>
    <text x="24" y="46" text-anchor="middle">
      if is_busy { "refilling" } else { "shed" }
    </text>
  </svg>
}
