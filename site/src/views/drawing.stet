import extra/zoomable { Zoomable }
import ./sections { EstimateSection, PackedSection, StrandPattern }
import ../rules/plan { Plan }
import ../rules/sizing { Sizing }
import ../rules/wires { max_wires }
import ../state
import ../words { say }

pub view Drawing() {
  <section class="board drawing dark" aria-label={say(:cross_section)}>
    if state.plan is some(plan) {
      <Captions plan={plan}/>
      <StrandPattern/>
      <Zoomable label={say(:cross_section)}>
        <div class="pair pictures">
          <PackedSection plan={plan} palette={state.palette} shows_spares={state.shows_spares}/>
          <EstimateSection plan={plan}/>
        </div>
      </Zoomable>
      <Legend sizing={plan.sizing}/>
    } else if state.wire_count == 0 {
      <p class="blank">{say(:no_wires)}</p>
    } else {
      <p class="blank" role="alert">{say(:too_many_wires(state.wire_count, max_wires))}</p>
    }
  </section>
}

view Captions(plan: Plan) {
  bundle = plan.sizing.bundle
  gap = plan.estimate - bundle.diameter

  <dl class="pair captions">
    <div id="packed">
      <dt>{say(:packed_bundle)}</dt>
      <dd class="figure">"{bundle.diameter} mm"</dd>
      <dd>{say(:packed_detail(bundle.wires.size, bundle.density()))}</dd>
    </div>
    <div id="estimate">
      <dt>{say(:area_estimate)}</dt>
      <dd class="figure">"{plan.estimate} mm"</dd>
      <dd class.short={gap < 0}>
        if gap > 0 {
          {say(:estimate_over("{gap}"))}
        } else if gap < 0 {
          {say(:estimate_under("{-gap}"))}
        } else {
          {say(:estimate_equal)}
        }
      </dd>
    </div>
  </dl>
}

view Legend(sizing: Sizing) {
  <ul class="legend">
    if sizing.sleeve is not none { <li class="key-sleeve">{say(:sleeve)}</li> }
    if sizing.needs.tape > 0 { <li class="key-tape">{say(:tape)}</li> }
    if state.shows_spares { <li class="key-spare">{say(:spares)}</li> }
    <li class="key-area">{say(:wire_area)}</li>
    <li class="key-outline">{say(:packed_outline)}</li>
  </ul>
}
