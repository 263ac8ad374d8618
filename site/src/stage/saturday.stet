// The picture of how the week ends.
import ../rules/week { Outcome }
import ./cast { Trombone, Trumpet, Tuba }
import ./room { Door, Room }

table description(outcome: Outcome) -> Str {
  :renews_the_lease       => "Trumpet and Trombone beam under the bunting. They've both signed the lease."
  :moves_in_with_the_tuba => "Trombone leaves with his suitcase, and Tuba waits in the doorway. Trumpet cries."
}

pub view Saturday(outcome: Outcome) {
  <svg id="stage" viewBox="0 0 960 380" role="img" aria-label={description(outcome)}>
    <Room is_day={true}/>
    match outcome {
      :renews_the_lease => <Signing/>
      :moves_in_with_the_tuba => <MovingOut/>
    }
  </svg>
}

view Signing() {
  <Door opening={0.0}/>
  <path d="M138 46L520 380H150L34 196H138z" fill="#ffe7ab2b"/>
  <path d="M170 12Q480 92 790 12" fill="none" stroke="#e8d9b8" stroke-width="3"/>
  for i in 0..11 {
    <path
      d="M-17 0H17L0 34z"
      fill={if i % 3 == 0 { "#ff8468" } else if i % 3 == 1 { "#ffd257" } else { "#7cc0ff" }}
      transform="translate({210 + 54 * i} {52.0 - 1.22 * F64((i - 5) * (i - 5))}) rotate({(5 - i) * 5 / 2})"
    />
  }
  <g class="notice" transform="translate(452 108) rotate(-3)">
    <path d="M-58 0H58V150H-58z"/>
    <text y="34">"LEASE"</text>
    <path d="M-42 52H42M-42 66H42M-42 80H20" stroke="#b7a47e"/>
    <path d="M-44 112q6-26 10-6t10-4t14 2" stroke="#c4422c"/>
    <path d="M-40 134q8-22 12-4t14-4h26" stroke="#2f6fb0"/>
    <circle cx="34" cy="116" r="14" fill="#d9482f"/>
  </g>
  <g transform="translate(236 350)"><Trumpet face={:beaming} breath={none}/></g>
  <g transform="translate(676 350) scale(-1 1)"><Trombone face={:beaming} breath={none}/></g>
}

view MovingOut() {
  <Door opening={1.0}/>
  <rect width="960" height="380" fill="#26304466"/>
  <g class="notice" transform="translate(420 60) rotate(4)">
    <path d="M-62 0H62V84H-62z"/>
    <text y="36">"ROOM"</text>
    <text y="68">"TO LET"</text>
  </g>
  <g class="luggage" transform="translate(424 334)">
    <path d="M-46 0V-62H46V0zM-30-62V-108H34V-62z" fill="#c99a62"/>
    <path d="M0-62V-40M2-108V-90" stroke="#e8d9b8" stroke-width="9"/>
  </g>
  <g transform="translate(868 318) scale(-1 1)"><Tuba/></g>
  <g transform="translate(650 350)">
    <Trombone face={:sad} breath={none}/>
    <g class="luggage">
      <path d="M-20-78Q30-76 52-58M42-50v-9H64v9" fill="none" stroke-width="5"/>
      <rect x="16" y="-50" width="74" height="46" rx="7" fill="#8a5a96"/>
      <path d="M32-50V-4M74-50V-4"/>
    </g>
  </g>
  <g transform="translate(206 350)"><Trumpet face={:tearful} breath={none}/></g>
}
