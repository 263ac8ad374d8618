// The picture of the two roommates at home.
import ../rules/feelings { Mood }
import ../show/finale { door_slams }
import ../show/part { Breath, Player }
import ../state/pen
import ../state/playback
import ../state/shown
import ../views/curve { Curve, Frame }
import ./blocking { Pose }
import ./cast { Trombone, Trumpet }
import ./evidence { Evidence }
import ./room { Door, Room, WallClock }
import ./saturday { Saturday }

live mood = shown.feelings.mood()
live sense = (pen.forming else shown.latest_heard)?.sense

fn breath_of(player: Player) -> Breath? { (try playback.scene).breath_of(player, playback.millis) }

pub view Stage() {
  if shown.epilogue is some(outcome) { <Saturday outcome={outcome}/> } else { <Evening/> }
}

view Evening() {
  live trombone = blocking.trombone_pose(@mood, shown.ending, playback.millis)
  live trumpet = blocking.trumpet_pose(@sense, shown.ending, playback.millis)
  live has_slammed = shown.ending == :slam and playback.millis >= F64(door_slams)

  <svg
    id="stage"
    viewBox="0 0 960 380"
    class.shaken={@has_slammed}
    role="img"
    aria-label={description()}
  >
    <Room/>
    <WallClock replies={shown.turns.size}/>
    <Door
      opening={if shown.ending == :slam { blocking.door_opening(playback.millis) } else { 0.0 }}
    />
    <Evidence topic={shown.topic}/>
    if shown.ending == :duet { <Limelight/> }
    if shown.ending == :sulk {
      <rect class="lighting" width="960" height="380" fill="#0a0f33a8"/>
    }
    <Placed pose={@trombone}>
      <Trombone face={@trombone.face} breath={breath_of(:trombone)}/>
      <Weather mood={if shown.ending == :sulk { :wounded } else { @mood }}/>
    </Placed>
    <Placed pose={@trumpet}>
      <Trumpet face={@trumpet.face} breath={pen.breath else breath_of(:trumpet)}/>
    </Placed>
    if shown.ending is none { <Balloons/> }
    if @has_slammed {
      <text class="slam" transform="translate(560 210) rotate(-9)">"SLAM!"</text>
    }
  </svg>
}

fn description() -> Text {
  match shown.ending {
    none if shown.is_sulking => "Trumpet and Trombone in their flat. Trombone is sulking."
    none => "Trumpet and Trombone in their flat. Trombone looks {@mood.name}."
    some(:duet) => "Trumpet and Trombone dance as they play."
    some(:slam) => "Trombone storms out, and Trumpet is left alone."
    some(:sulk) => "Trombone turns his back, under a small rain cloud."
  }
}

view Placed(pose: Pose, children: view()) {
  live facing = if pose.faces_left { -1 } else { 1 }

  <g transform="translate({pose.x} {350.0 - pose.lift}) scale({@facing} 1)" opacity={pose.opacity}>
    children()
  </g>
}

view Limelight() {
  <g class="lighting">
    <rect width="960" height="380" fill="#3a0f3380"/>
    <path d="M370 0H530L790 350A340 28 0 0 1 110 350z" fill="#ffd98a59"/>
    for i in 0..7 {
      <text
        class="note"
        x={290 + i * 52}
        y={130 - i % 3 * 22}
        style.animation-delay="{i * -1100}ms"
      >
        if i % 2 == 0 { "♪" } else { "♫" }
      </text>
    }
  </g>
}

// His mood hangs in the air behind his head.
view Weather(mood: Mood) {
  <g transform="translate(-84 -186)">
    match mood {
      :furious => <path
        class="drift"
        d="M-22 6q-10-12 0-22t0-22M0 2q-10-12 0-22t0-22M22 6q-10-12 0-22t0-22"
        fill="none"
        stroke="#ff8468"
        stroke-width="6"
        stroke-linecap="round"
      />
      :wounded => {
        <path class="rain" d="M-20-20v34M0-14v30M20-20v34"/>
        <path d="M-28-18a13 13 0 0 1 0-26a20 20 0 0 1 38-6a17 17 0 1 1 14 32z" fill="#93a3b8"/>
      }
      :fond => <path class="drift" d="M0 4C-34-18-14-42 0-24C14-42 34-18 0 4" fill="#ff8c9c"/>
      else => {}
    }
  </g>
}

// What each has last played stays over his head.
view Balloons() {
  if shown.trumpet_line is some(line) {
    <g
      id="trumpet-balloon"
      class="balloon"
      data-tone={shown.latest_heard?.sense.name}
      transform="translate(196 26)"
    >
      <path d="M24 0H186q24 0 24 24V68q0 24-24 24H160l-14 34-10-34H24Q0 92 0 68V24Q0 0 24 0"/>
      <Curve shape={line.shape} frame={in_a_balloon} played={line.played}/>
    </g>
  }
  if shown.his_line is some(line) {
    <g
      id="trombone-balloon"
      class="balloon"
      class.thrown={shown.raised_sore is not none}
      transform="translate(526 14)"
    >
      <path d="M24 0H186q24 0 24 24V68q0 24-24 24H62l-2 32-22-32H24Q0 92 0 68V24Q0 0 24 0"/>
      <Curve shape={line.shape} frame={in_a_balloon} played={line.played}/>
      if shown.raised_sore is not none {
        <text x="7" y="46">"“"</text>
        <text x="180" y="100">"”"</text>
      }
    </g>
  }
}

const in_a_balloon = Frame { x: 38.0, y: 12.0, width: 134.0, height: 68.0 }
