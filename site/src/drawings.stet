// The things that stand on the bench. They're only pictures, so whoever draws one also labels it.
import ../../share/optics { Angle, Brightness }
import ../../share/round { Side }

// A filter that's face up shows slats at its angle, with 0° upright.
pub view Disc(angle: Angle?, side: Side) {
  <svg class="disc side-{side.name}" viewBox="-50 -50 100 100" aria-hidden="true">
    if angle is some(shown) {
      <circle class="glass" r="45"/>
      <path
        class="slats"
        d="M-28-26V26M-14-35V35M0-38V38M14-35V35M28-26V26"
        transform="rotate({shown.degrees})"
      />
    } else {
      <circle class="back" r="45"/>
      <circle class="engraving" r="34"/>
      <path class="question" d="M-10-9a10 10 0 1 1 15 9q-5 3-5 8M0 18v.5"/>
    }
  </svg>
}

pub view Lamp() {
  <svg class="lamp" viewBox="0 0 80 80" aria-hidden="true">
    <rect x="4" y="22" width="46" height="36" rx="7" fill="#39415a"/>
    <path d="M15 29v22M24 29v22M33 29v22" stroke="#1b2032" stroke-width="3" stroke-linecap="round"/>
    <path d="M46 25 72 13v54L46 55z" fill="#566080"/>
    <ellipse cx="73" cy="40" rx="7" ry="27" fill="#fff6d8"/>
  </svg>
}

pub view Crystal(brightness: Brightness) {
  <svg class="crystal" viewBox="0 0 80 100" aria-hidden="true" style.--light={apparent(brightness)}>
    <g fill="#232a41" stroke="#4b5578"><Facets/></g>
    <g class="lit"><Facets/></g>
  </svg>
}

view Facets() {
  <path d="M40 2 24 34v32l16 32 16-32V34z"/>
  <path d="M40 2 3 30v40l37 28-16-32V34z" fill-opacity="0.85"/>
  <path d="M40 2 77 30v40L40 98l16-32V34z" fill-opacity="0.65"/>
  <path d="M3 30l21 4h32l21-4M3 70l21-4h32l21 4" fill="none"/>
}

// How bright to draw a light, from 0 to 1. The eye sees ratios, so even 2 units have to show.
pub fn apparent(brightness: Brightness) -> F64 { (F64(brightness) / 256.0).sqrt().sqrt() }
