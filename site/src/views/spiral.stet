// The start of the branch from the side, to scale, with its first turns of tape.
import ../colors { Palette }
import ../rules/sizing { Sizing }
import ../rules/tape { Tape }
import ../rules/units { Mm, microns, radius_in_microns }
import ../words { say }

// These are in the picture's own units. The tape stops short, to show the wires under it.
const branch_length = 700.0
const taped_length = 500.0
const greatest_radius = 56.0

const max_drawn_turns = 200

pub view Spiral(sizing: Sizing, tape: Tape, palette: Palette) {
  (radius, width, pitch) =
    (radius_in_microns(sizing.taped_diameter), microns(tape.width), tape.pitch().units / 10)
  scale = min(greatest_radius / F64(radius), taped_length / F64(width + 3 * pitch))
  turns = ((taped_length / scale - F64(width)) / F64(pitch)).to_int_clamped(
    1,
    min(sizing.wrap.turns, max_drawn_turns),
  )
  last_turn = (turns - 1) * pitch

  <svg viewBox="-20 -105 740 210" role="img" aria-label={say(:side_view)}>
    <linearGradient id="sheen" x2="0" y2="1">
      <stop offset="0" stop-color="#66788c"/>
      <stop offset="0.3" stop-color="#dbe4ee"/>
      <stop offset="1" stop-color="#4a5a6d"/>
    </linearGradient>
    <g transform="scale({scale})">
      for index, wire in sizing.bundle.wires.sorted_by(wire => wire.at.x) key index {
        <rect
          y={wire.at.y - wire.radius()}
          width={branch_length / scale}
          height={2 * wire.radius()}
          fill={palette.color(wire.diameter)}
        />
      }
      // The near side of a turn is half of it, so it slants by half of the pitch.
      for turn in 0..turns {
        <path
          class="turn"
          d="M{turn * pitch} {radius}h{width}l{pitch / 2} {-2 * radius}h{-width}z"
        />
      }
    </g>
    <Dimension
      from={F64(max(last_turn - pitch, 0) + pitch / 2) * scale}
      length={F64(pitch) * scale}
      y={-F64(radius) * scale - 14.0}
      label={say(:pitch("{Mm.units((pitch + 5) / 10)}"))}
    />
    <Dimension
      from={F64(last_turn) * scale}
      length={F64(width) * scale}
      y={F64(radius) * scale + 14.0}
      label={say(:width("{tape.width}"))}
    />
  </svg>
}

view Dimension(from: F64, length: F64, y: F64, label: Str) {
  <path class="dimension" d="M{from} {y}m0 -6v12m0 -6h{length}m0 -6v12"/>
  <text x={from + length + 8.0} y={y + 4.0}>{label}</text>
}
