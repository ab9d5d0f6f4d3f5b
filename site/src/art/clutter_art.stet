// The clutter, seen from above. Each outline comes from the shape that pencils really hit.
import ../rules/clutter { Kind }

pub fn outline(kind: Kind) -> Text {
  (half, radius) = (kind.half_spine, kind.radius)
  arc = "A{radius} {radius} 0 0 1"
  "M{half} {-radius}{arc} {half} {radius}H{-half}{arc} {-half} {-radius}z"
}

pub view ClutterArt(kind: Kind) {
  <path d={outline(kind)} fill={color(kind)}/>
  match kind {
    :ink_pot => <InkPot/>
    :apple => <Apple/>
    :pencil_case => <PencilCase/>
    :eraser => <Eraser/>
    :glue_stick => <GlueStick/>
    :tape => <Tape/>
    :bottle_cap => <BottleCap/>
  }
}

table color(kind: Kind) -> Literal {
  :ink_pot     => "#5f7c8c"
  :apple       => "#7fae35"
  :pencil_case => "#694a94"
  :eraser      => "#f4a3ac"
  :glue_stick  => "#fbf7ee"
  :tape        => "#3fae9c"
  :bottle_cap  => "#a9afb5"
}

view InkPot() {
  <circle r="24" fill="#171d3d"/>
  <circle r="16" fill="#c9a143" stroke="#8a6a20" stroke-width="2" stroke-dasharray="1.2 1.3"/>
  <circle r="12" fill="#e6c568"/>
  <text y="3" text-anchor="middle" font-size="8" font-weight="bold" fill="#6d5316">"INK"</text>
  <path
    d="M-20-7a21 21 0 0 1 12-13"
    fill="none"
    stroke="white"
    stroke-width="2"
    stroke-linecap="round"
    opacity="0.6"
  />
}

view Apple() {
  <circle cx="-3" cy="-3" r="29" fill="#9cc847"/>
  <circle r="7" fill="#6f9a2e"/>
  <path
    d="M-24-7a25 25 0 0 1 13-16"
    fill="none"
    stroke="white"
    stroke-width="4"
    stroke-linecap="round"
    opacity="0.45"
  />
  <path d="M2-1q13-7 23 6q-14 7-23-6z" fill="#35722c"/>
  <path d="M0 1q0-7 5-10" fill="none" stroke="#5a3717" stroke-width="2.6" stroke-linecap="round"/>
}

view PencilCase() {
  <rect
    x="-73"
    y="-21"
    width="146"
    height="42"
    rx="21"
    fill="#7c5aab"
    stroke="#cdb9ea"
    stroke-width="0.7"
    stroke-dasharray="3 2"
  />
  <path d="M-68 0H68" stroke="#3b2858" stroke-width="7" stroke-linecap="round"/>
  <path d="M-66 0H66" stroke="#dcdde2" stroke-width="3.4" stroke-dasharray="1.4 1"/>
  <path d="M46 0h5l9 9" fill="none" stroke="#eceef2" stroke-width="5" stroke-linecap="round"/>
  <path d="M-38-18l2 4h4l-3 3 1 4-4-2-4 2 1-4-3-3h4z" fill="#ffd95e"/>
}

view Eraser() {
  <rect x="-11" y="-12.3" width="25" height="24.6" fill="#fbf7ee"/>
  <path d="M-11-9h25M-11 9h25" stroke="#35604f" stroke-width="3"/>
  <text x="1.5" y="2.3" text-anchor="middle" font-size="6.5" font-weight="bold" fill="#35604f">
    "OOPS"
  </text>
}

view GlueStick() {
  <rect x="-27" y="-11" width="45" height="22" fill="#f7c531"/>
  <path d="M-30-11v22M-33-10v20M-36-9v18" stroke="#bdb6a6" stroke-width="0.8"/>
  <path d="M-28-7H32" stroke="white" stroke-width="2.5" opacity="0.5"/>
  <text x="-4" y="4" text-anchor="middle" font-size="10" font-weight="bold" fill="#4a3a10">
    "GLUE"
  </text>
}

view Tape() {
  <circle
    r="20"
    fill="none"
    stroke="#e6fff9"
    stroke-width="2.5"
    stroke-dasharray="0 8.38"
    stroke-linecap="round"
  />
  <circle r="15" fill="#b98549" stroke="#f3e6cb" stroke-width="2"/>
  <circle cx="1" cy="1.5" r="12" fill="#dcab6d"/>
}

view BottleCap() {
  <circle r="12.8" fill="none" stroke="#eef0f2" stroke-width="2.4" stroke-dasharray="1.9"/>
  <circle r="10.5" fill="#2f8a57"/>
  <text y="2.4" text-anchor="middle" font-size="6.8" font-weight="bold" fill="white">"POP"</text>
}
