// The thing that they're quarreling about, which stands on the floor between them.
import ../rules/topics { Topic }

pub view Evidence(topic: Topic) {
  <g
    transform="translate(440 322)"
    stroke="#2a1c1a"
    stroke-width="2.5"
    stroke-linejoin="round"
    stroke-linecap="round"
  >
    match topic {
      :dishes => <Dishes/>
      :solo => <MusicStand/>
      :plunger => <Flood/>
      :saxophone => <Sofa/>
    }
  </g>
}

view Sink() {
  <path d="M32-64V-92q0-14-16-12v8" fill="none" stroke="#b9c6c8" stroke-width="6"/>
  <path d="M-42 0V-58H42V0zM0 0V-58M-8-36v10M8-36v10" fill="#7fa59c"/>
  <rect x="-48" y="-66" width="96" height="10" rx="3" fill="#e8d9b8"/>
}

view Dishes() {
  <Sink/>
  for i, lean in [-3, 4, -5, 3, 8, -2, 6, 11] key i {
    <path
      d="M-27-5H27L17 4H-17z"
      fill={if i % 3 == 1 { "#9cc8ee" } else { "#fbf1d9" }}
      transform="translate({lean - 16} {-71 - i * 10}) rotate({lean})"
    />
  }
  <path d="M-12-148l3-20 20 4-4 20zM10-160q12 4-1 11" fill="#e4694a"/>
}

view Flood() {
  <ellipse cx="-8" cy="6" rx="70" ry="9" fill="#7cc0ff" stroke="none"/>
  <Sink/>
  <path
    d="M-44-66q10-12 22-5t22-1t26 6v24q-6 10-11 0v-10h-28V4h-14V-50q-14 14-17-16z"
    fill="#7cc0ff"
    stroke="none"
  />
  <g fill="#e6f4ff" stroke="none">
    <circle cx="-26" cy="-77" r="9"/>
    <circle cx="-11" cy="-79" r="7"/>
    <circle cx="-20" cy="-100" r="4"/>
  </g>
}

view MusicStand() {
  <path d="M0-80V-20L-24 0M0-20L24 0" fill="none" stroke-width="5"/>
  <path d="M-40-134H40L36-78H-36z" fill="#fbf1d9"/>
  <path d="M-30-120H30M-30-111H30M-30-102H30M-30-93H30" stroke="#b7a47e" stroke-width="1.5"/>
  <path d="M-17-99v-19M3-108v-18M22-95v-19"/>
  <path d="M-21-98h1M-1-107h1M18-94h1" stroke-width="8"/>
  <path d="M8-76q34-6 38 20" fill="none" stroke="#6aa35c" stroke-width="4"/>
  <path d="M38-56h16l2 16-6-4-4 6-4-6-6 4z" fill="#e4503a"/>
}

view Sofa() {
  <rect x="-56" y="-76" width="112" height="60" rx="16" fill="#8a5a96"/>
  <path d="M-4-34L2-96q8-6 14 2L8-34z" fill="#f3d99a"/>
  <path d="M-10-104l-7-7M10-110v-10M27-101l8-6" stroke="#ffd257" stroke-width="3"/>
  <path d="M-52-38H52V-8H-52zM0-38V-8M-50-8V0M50-8V0" fill="#a070ac"/>
  <rect x="-68" y="-52" width="20" height="45" rx="9" fill="#8a5a96"/>
  <rect x="48" y="-52" width="20" height="45" rx="9" fill="#8a5a96"/>
}
