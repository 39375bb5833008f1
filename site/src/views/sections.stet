// The two cross-sections. Their circles are given in microns, and both are scaled alike.
import ../colors { Palette }
import ../rules/estimate
import ../rules/geometry { Wire }
import ../rules/plan { Plan }
import ../rules/units { Mm, radius_in_microns }
import ../words { say }

// The radius at which the widest circle is drawn, in a picture that's 400 across.
const widest_radius = 176.0
const dimension_y = 196.0

// Returns the picture's units for each micron.
fn scale_for(plan: Plan) -> F64 {
  widest = max(plan.estimate, plan.sizing.sleeve?.outside() else plan.sizing.taped_diameter)
  widest_radius / F64(radius_in_microns(widest))
}

pub view PackedSection(plan: Plan, palette: Palette, shows_spares: Bool) {
  sizing = plan.sizing

  // If the spares are drawn, the tape goes around them too.
  under_tape = if shows_spares { plan.spares.filled.diameter } else { sizing.bundle.diameter }

  <Picture label={say(:packed_bundle)} scale={scale_for(plan)} measured={sizing.bundle.diameter}>
    if sizing.sleeve is some(sleeve) {
      <circle class="sleeve" r={radius_in_microns(sleeve.outside())}/>
      <circle class="bore" r={radius_in_microns(sleeve.bore)}/>
    }
    <circle class="taped" r={radius_in_microns(under_tape + sizing.needs.tape)}/>
    <circle class="bundle" r={radius_in_microns(under_tape)}/>
    for index, wire in sizing.bundle.wires key index {
      <CutWire wire={wire} color={palette.color(wire.diameter)}/>
    }
    if shows_spares {
      for index, spare in plan.spares.wires key index {
        <circle class="spare" cx={spare.at.x} cy={spare.at.y} r={spare.radius()}/>
      }
    }
  </Picture>
}

// The strands are only there to make it look like a wire. The page doesn't know a conductor's size.
view CutWire(wire: Wire, color: Literal) {
  <g>
    <title>"Ø {wire.diameter} mm"</title>
    <circle class="wire" cx={wire.at.x} cy={wire.at.y} r={wire.radius()} fill={color}/>
    <circle class="strands" cx={wire.at.x} cy={wire.at.y} r={wire.radius() * 3 / 5}/>
  </g>
}

pub view EstimateSection(plan: Plan) {
  <Picture label={say(:area_estimate)} scale={scale_for(plan)} measured={plan.estimate}>
    <circle class="estimate" r={radius_in_microns(plan.estimate)}/>
    <circle class="melted" r={radius_in_microns(estimate.diameter(plan.sizing.bundle, 1))}/>
    <circle class="outline" r={radius_in_microns(plan.sizing.bundle.diameter)}/>
  </Picture>
}

// Draws center lines behind the circles, and a dimension line under the one that's `measured`.
view Picture(label: Str, scale: F64, measured: Mm, children: view()) {
  half = F64(radius_in_microns(measured)) * scale

  <svg viewBox="-200 -192 400 420" role="img" aria-label={label}>
    <path class="center-line" d="M-190 0H190M0 -188V186"/>
    <g transform="scale({scale})">children()</g>
    <path class="extension" d="M{-half} 0V{dimension_y + 6.0}M{half} 0V{dimension_y + 6.0}"/>
    <path
      class="dimension"
      d="M{-half} {dimension_y}H{half}m-4 4l8 -8M{-half} {dimension_y}m-4 4l8 -8"
    />
    <text y={dimension_y + 20.0}>"Ø {measured}"</text>
  </svg>
}

pub view StrandPattern() {
  <svg class="patterns" aria-hidden="true">
    <pattern id="strands" width="1" height="1" viewBox="-3 -3 6 6">
      <circle r="3.1" fill="#5a2f14"/>
      <circle class="strand" r="0.93"/>
      for turn in 0..6 {
        <circle class="strand" cx="2" r="0.93" transform="rotate({turn * 60})"/>
      }
    </pattern>
  </svg>
}
