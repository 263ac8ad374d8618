// The two roommates. Each is drawn facing right, with his feet at the origin.
import ../rules/phrase { top_pitch }
import ../show/part { Breath }

// `brow` tilts the brows toward the nose, in degrees, and `lid` is how far the eyes are shut.
pub table Face | brow: Int | lid: F64 {
  plain        | -4        | 0.1
  curious      | -14       | 0.0
  cross        | 16        | 0.42
  furious      | 30        | 0.25
  sad          | -20       | 0.48
  tearful      | -30       | 0.3
  sly          | 8         | 0.55
  beaming      | -10       | 0.0
}

pub view Trumpet(face: Face, breath: Breath?) {
  live openness = breath?.openness else 0.35

  <Legs hip={-62} slippers="#e4694a"/>
  <g class="body trumpet" style.rotate="{lean(breath)}deg">
    <Tube d="M-96-108H18a20 20 0 0 1 0 40H-48a17 17 0 0 1 0-34H30"/>
    <path class="silver" d="M-92-112l-14-6v20l14-6z"/>
    for valve in 0..3 {
      <Valve x={-36 + valve * 17} is_down={is_pressed(valve, breath)}/>
    }
    <path class="brass" d="M22-111Q76-112 96-146V-60Q76-94 22-95z"/>
    <path class="gleam" d="M40-107Q72-109 86-124"/>
    <ellipse class="bell" cx="96" cy="-103" rx="11" ry="43"/>
    <path class="cloth" d="M42-88l-15-9v19zM42-88l15-9v19z" fill="#5fa8ee"/>
    <g transform="translate(50 -138)"><Eyes face={face}/></g>
    <path class="limb" d="M0-62Q56-26 102-62"/>
    <g transform="translate(102 -68) rotate({(8.0 + 44.0 * @openness).to_fixed(0)})">
      <path class="cloth" d="M0 0V-68Q28-62 29-41h9v14h-9Q28-6 0 0z" fill="#d9482f"/>
      <circle class="cloth" cx="4" cy="2" r="9" fill="white"/>
    </g>
  </g>
}

view Valve(x: Int, is_down: Bool) {
  <g transform="translate({x} 0)">
    <path
      class="silver"
      d="M-2-120v-16h-5v-6H7v6H2v16z"
      transform="translate(0 {if is_down { 9 } else { 0 }})"
    />
    <rect class="brass" x="-6.5" y="-124" width="13" height="68" rx="3"/>
  </g>
}

// A trumpet's fingerings, going down by semitones from an open note.
const fingerings: List<Text> = ["", "2", "1", "12", "23", "13"]

fn is_pressed(valve: Int, breath: Breath?) -> Bool {
  playing = breath else return false
  below_the_top = top_pitch - playing.pitch.to_int_clamped(0, top_pitch)
  fingerings[below_the_top % fingerings.size].contains("{valve + 1}")
}

pub view Trombone(face: Face, breath: Breath?) {
  // The lower the note, the further out the slide goes.
  live reach = 3.0 * (F64(top_pitch) - (breath?.pitch else 20.0))

  <g transform="translate(-22 0)"><Legs hip={-78} slippers="#7cc0ff"/></g>
  <g class="body trombone" style.rotate="{lean(breath)}deg">
    <g class="inner"><Tube d="M-20-102H100M-20-78H100"/></g>
    <path class="silver" d="M-62-82l-16-7v22l16-7z"/>
    <Tube d="M-72-156V-102M-26-102V-78M-60-78H-14M-14-102H-88a27 27 0 0 1 0-54H-20"/>
    <g class="slide" style.translate="{@reach}px">
      <Tube d="M14-102V-78M4-102H118a12 12 0 0 1 0 24H4"/>
    </g>
    <path class="brass" d="M-36-164Q40-166 66-208V-108Q40-146-36-148z"/>
    <path class="gleam" d="M-6-160Q34-164 54-184"/>
    <ellipse class="bell" cx="66" cy="-158" rx={13.0 + 6.0 * (breath?.openness else 0.0)} ry="50"/>
    <path class="cloth" d="M-44-150l-9 40 17 3 3-42zM-47-169h20v27h-20z" fill="#5cbf98"/>
    <g transform="translate(10 -191) scale(1.12)"><Eyes face={face}/></g>
  </g>
}

pub view Tuba() {
  <g transform="translate(14 0)"><Legs hip={-40} slippers="#c8a5ff"/></g>
  <g class="body tuba">
    <Tube d="M28-140H44a18 18 0 0 1 18 18V-84a18 18 0 0 1-18 18H20M30-118H44V-88H30"/>
    <path class="brass" d="M-44-84Q-40-170-68-226H52Q24-170 34-84a39 46 0 0 1-78 0z"/>
    <path class="gleam" d="M-30-88Q-28-160-46-204"/>
    <ellipse class="bell" cx="-8" cy="-226" rx="62" ry="14"/>
    <path class="cloth" d="M0-122l-18-10v20zM0-122l18-10v20z" fill="#c4422c"/>
    <g transform="translate(0 -166)"><Eyes face={:sly}/></g>
  </g>
}

// A player rears back for a high note, and droops for a low one.
fn lean(breath: Breath?) -> F64 {
  playing = breath else return 0.0
  (10.0 - playing.pitch) * 0.8
}

view Tube(d: Literal) {
  <path class="tube-edge" d={d}/>
  <path class="tube" d={d}/>
}

view Legs(hip: Int, slippers: Literal) {
  <ellipse cx="-6" cy="2" rx="58" ry="7" fill="#0004"/>
  for x in [-30, -4] {
    <g class="leg">
      <path class="limb" d="M{x} {hip}Q{x + 6} {hip / 2} {x} -8"/>
      <path class="cloth" d="M{x - 7} 1v-11q28-9 31 11z" fill={slippers}/>
    </g>
  }
}

view Eyes(face: Face) {
  for side in [-1, 1] {
    <g transform="translate({side * 13} {side * -3})">
      if face == :beaming {
        <circle class="brass" r="14"/>
        <path class="brow" d="M-7 3Q0-7 7 3"/>
      } else {
        <circle class="cloth" r="14" fill="white"/>
        <circle class="pupil" cx="4" cy="3" r="5"/>
        if face.lid > 0.0 { <Lid shut={face.lid}/> }
      }
      <path class="brow" d="M-9 0H9" transform="translate(0 -21) rotate({-side * face.brow})"/>
    </g>
  }
  if face == :beaming { <ellipse cx="6" cy="24" rx="10" ry="5" fill="#f0705a"/> }
  if face == :tearful { <path class="tear" d="M-18 12q-9 15 0 15t0-15"/> }
}

view Lid(shut: F64) {
  live edge = 28.0 * shut - 14.0
  live half = (14.0 * 14.0 - @edge * @edge).sqrt()

  <path
    class="brass"
    d="M{-@half} {@edge}A14 14 0 {if shut > 0.5 { 1 } else { 0 }} 1 {@half} {@edge}z"
  />
}
