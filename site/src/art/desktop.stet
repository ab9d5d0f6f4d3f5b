// The top of the desk, and the flat things on it that pencils slide over.
import ../rules/desk { depth, width }

const left = -width / 2.0
const top = -depth / 2.0
const grain_count = 84

pub view Desktop() {
  <defs>
    <linearGradient id="varnish" x2="1" y2="1">
      <stop stop-color="#ecc48a"/>
      <stop offset="1" stop-color="#cf9655"/>
    </linearGradient>
    <clipPath id="desk-edge"><rect x={left} y={top} width={width} height={depth}/></clipPath>
  </defs>
  for spread in 1..=6 {
    <rect
      x={left + 8.0}
      y={top + 18.0}
      width={width}
      height={depth}
      rx="4"
      opacity="0.08"
      stroke="black"
      stroke-width={spread * 6}
      stroke-linejoin="round"
    />
  }
  <rect x={left} y={top + 7.0} width={width} height={depth} rx="3" fill="#7b4c22"/>
  <rect
    id="desk"
    class="desk-top"
    x={left}
    y={top}
    width={width}
    height={depth}
    rx="2"
    fill="url(#varnish)"
  />
  <g clip-path="url(#desk-edge)" fill="none" stroke="#8a5420">
    for line in 0..grain_count {
      <path
        d={grain(line)}
        stroke-width={0.3 + F64(line * 7 % 5) * 0.3}
        opacity={0.04 + F64(line * 5 % 7) * 0.02}
      />
    }
    <rect
      x={left}
      y={top}
      width={width}
      height={depth}
      stroke="#fff1d6"
      stroke-width="4"
      opacity="0.45"
    />
  </g>
  <Graffiti/>
  <Lines/>
}

// Neighboring lines wander almost together, which is what makes them look like wood.
fn grain(line: Int) -> Text {
  level = top + depth * F64(line) / F64(grain_count - 1)
  var path = "M"
  for step in 0..=40 {
    x = left + width * F64(step) / 40.0
    wander = 7.0 * (x / 130.0 + level / 47.0).sin() + 2.0 * (x / 41.0 - level / 23.0).sin()
    path.add(" {x} {(level + wander).to_fixed(1)}")
  }

  path
}

view Graffiti() {
  <g fill="none" stroke="#6b3f14" stroke-width="1.1" stroke-linecap="round" opacity="0.4">
    <g transform="translate(-284 168) rotate(-9)">
      <path d="M-7-20v41M8-21l-1 41M-20-7l41-1M-21 7h42M-17-18l7 7m0-7l-7 7M-3-4l7 7m0-7l-7 7M11 11l7 7m0-7l-7 7"/>
      <circle cx="15" cy="-14" r="3.6"/>
      <circle cx="-14" r="3.6"/>
    </g>
    <g transform="translate(280 -172) rotate(14)">
      <path d="M0 20C-36-4-16-28 0-11C16-28 36-4 0 20z"/>
      <text y="3" text-anchor="middle" font-size="8" stroke="none" fill="#6b3f14">"HB+2B"</text>
    </g>
    <path d="M252 176l1 16m5-17v16m6-16l-1 17m6-16v15m-21-3l26-9M283 176v16m6-17l1 16"/>
  </g>
  <circle
    cx="-272"
    cy="-42"
    r="29"
    fill="none"
    stroke="#7b4c22"
    stroke-width="3"
    stroke-dasharray="110 9 40 23"
    opacity="0.16"
  />
  <g transform="translate(-128 -176)" fill="#27356f" opacity="0.4">
    <path d="M-9-3q-5-9 4-6q5-7 8 0q11-2 7 6q7 6-2 8q-1 9-8 3q-10 4-7-4q-8-3-2-7z"/>
    <circle cx="19" cy="9" r="2.2"/>
    <circle cx="26" cy="13" r="1"/>
  </g>
}

// Somebody was given lines, and didn't finish them.
view Lines() {
  <g transform="translate(58 62) rotate(9)">
    <rect x="-72" y="-88" width="146" height="180" opacity="0.1"/>
    <rect x="-73" y="-90" width="146" height="180" fill="#f7efdc"/>
    for row in 0..13 {
      <path d="M-73 {row * 12 - 64}h146" stroke="#a9c1d6" stroke-width="0.5"/>
    }
    <path d="M-55-90v180" stroke="#e2a09a" stroke-width="0.6"/>
    <g font-family="Georgia, serif" font-style="italic" font-size="8" fill="#56629a" opacity="0.6">
      for row in 0..7 {
        <text x={row * 2 % 3 - 51} y={row * 12 - 53} textLength="114">
          "I must not flick pencils in class."
        </text>
      }
      <text x="-51" y="31">"I must not fl"</text>
    </g>
    <path
      d="M-7 30q14-2 20 12t34 26"
      fill="none"
      stroke="#56629a"
      stroke-width="0.6"
      opacity="0.6"
    />
  </g>
}
