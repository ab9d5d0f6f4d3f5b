// A pencil, drawn to scale with its balance point at the origin and its tip to the right.
import ../rules/pencil { Pencil, Side, radius }

const cone_length = 13.0

const ferrule_end = 11.0
const shortest_stamped = 58

pub table paint(side: Side) -> Literal {
  :red  => "#d8382e"
  :blue => "#2267c9"
}

pub fn outline(length: Int) -> Text {
  tip = F64(length) / 2.0
  "M{tip} 0L{tip - cone_length} {radius}H{3.0 - tip}q-3 0-3-3V{3.0 - radius}q0-3 3-3H{tip - cone_length}z"
}

pub view PencilArt(pencil: Pencil) {
  live tip = F64(pencil.length) / 2.0
  live barrel_start = ferrule_end - @tip
  live barrel_length = F64(pencil.length) - ferrule_end - cone_length

  <g class="pencil-art">
    <g transform="translate({-@tip})">
      <rect y="-5" width="9" height="10" rx="3.5" fill="#f29fa6"/>
      <rect x="5" y={-radius} width="6" height={2.0 * radius} fill="#d5d8dc"/>
      <path d="M6.5-5.5v11M9.5-5.5v11" stroke="#8d939b" stroke-width="0.7"/>
    </g>
    <rect
      x={@barrel_start}
      y={-radius}
      width={@barrel_length + 0.2}
      height={2.0 * radius}
      fill={paint(pencil.side)}
    />
    <path d="M{@barrel_start} -4h{@barrel_length}" stroke="white" stroke-width="3" opacity="0.25"/>
    <path d="M{@barrel_start} 4h{@barrel_length}" stroke="black" stroke-width="3" opacity="0.25"/>
    // The stripes tell the sides apart for someone who can't rely on their colors.
    if pencil.side == :blue {
      <path
        d="M{@barrel_start} -3h{@barrel_length}m0 6H{@barrel_start}"
        stroke="white"
        stroke-width="0.7"
      />
    }
    <g transform="translate({@tip})">
      <path
        d="M0 0L-13-5.5q-2.5 1.5 0 3q-4 2.5 0 5q-2.5 1.5 0 3z"
        fill="#fbe6c0"
        stroke="#a9793f"
        stroke-width="0.3"
      />
      <path d="M0 0L-4.8-2v4z" fill="#2d2b30"/>
    </g>
    if pencil.length >= shortest_stamped {
      <text x={@barrel_start + 4.0} y="1.9" font-size="5.2" font-weight="bold" fill="#ffe9a6">
        {pencil.grade.stamp}
      </text>
    }
    <circle class="balance-point" r="2.3" fill="white"/>
    <circle r="0.9" fill="#2d2b30"/>
  </g>
}
