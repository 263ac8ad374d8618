// The flat. The stage is 960 wide and 380 high, and the floor begins at 310.
import ../rules/quarrel { most_turns }

pub view Room(is_day: Bool = false) {
  <rect width="960" height="312" fill="#245760"/>
  for stripe in 0..20 {
    <rect x={stripe * 48 + 12} width="22" height="312" fill="#275d66"/>
  }
  <rect y="298" width="960" height="14" fill="#183d45"/>
  <rect y="310" width="960" height="70" fill="#5d3a2e"/>
  <path d="M0 328H960M0 352H960" stroke="#4e3027" stroke-width="2"/>
  <ellipse cx="450" cy="349" rx="320" ry="25" fill="#a5432f"/>
  <ellipse
    cx="450"
    cy="349"
    rx="295"
    ry="18"
    fill="none"
    stroke="#e0a04c"
    stroke-width="2"
    stroke-dasharray="10 7"
  />
  <Sky is_day={is_day}/>
}

view Sky(is_day: Bool) {
  <g transform="translate(34 46)">
    <rect width="104" height="150" fill={if is_day { "#9fd4ff" } else { "#161c3d" }}/>
    <path
      d="M0 150V112h20V94h22v30h18V104h26v16h18v30z"
      fill={if is_day { "#6f8fb0" } else { "#0d1129" }}
    />
    if is_day {
      <circle cx="74" cy="38" r="17" fill="#ffd257"/>
    } else {
      <path d="M84 20a19 19 0 1 0 10 28a16 16 0 0 1-10-28" fill="#fbf1d9"/>
      <path
        d="M26 104h5M33 118h5M68 114h5M76 130h5M28 30h2M40 54h2"
        stroke="#ffd257"
        stroke-width="3"
      />
    }
    <path d="M0 0H104V150H0zM52 0V150M0 75H104" fill="none" stroke="#e8d9b8" stroke-width="5"/>
    <path
      d="M-14-10H22Q20 70-2 104L4 168H-14zM118-10H94Q92 70 108 104L102 168H118z"
      fill="#c4593c"
    />
    <path d="M-20-10H124" stroke="#2a1c1a" stroke-width="5" stroke-linecap="round"/>
  </g>
}

// The quarrel begins at eleven, and each reply brings midnight closer.
pub view WallClock(replies: Size) {
  live hour_gone = F64(replies) / F64(most_turns)

  <g transform="translate(466 58)" stroke="#2a1c1a" stroke-linecap="round">
    <circle r="31" fill="#fbf1d9" stroke-width="5"/>
    for hour in 0..12 {
      <path d="M0-25v3" stroke-width="2" transform="rotate({hour * 30})"/>
    }
    <path d="M0 0V-14" stroke-width="4" transform="rotate({330.0 + 30.0 * @hour_gone})"/>
    <path
      id="minute-hand"
      d="M0 3V-22"
      stroke="#c4422c"
      stroke-width="3"
      transform="rotate({(360.0 * @hour_gone).to_fixed(0)})"
    />
  </g>
}

pub view Door(opening: F64) {
  <g transform="translate(822 84)" stroke="#2a1c1a" stroke-width="3" stroke-linejoin="round">
    <rect x="-8" y="-8" width="124" height="235" fill="#e8d9b8"/>
    <rect width="108" height="227" fill="#120f1c"/>
    <g transform="translate({88.0 * opening} 0) scale({1.0 - opening * 88.0 / 108.0} 1)">
      <rect width="108" height="227" fill="#8a4a35"/>
      <path d="M18 20H90V96H18zM18 140H90V208H18z" fill="#783e2d" stroke="#5d3024"/>
      <circle cx="14" cy="118" r="6" fill="#f2b843"/>
    </g>
  </g>
}
