import extra/zoomable { Zoomable }
import ./sections { EstimateSection, PackedSection, StrandPattern }
import ../rules/plan { Plan }
import ../rules/wires { max_wires }
import ../state
import ../words { say }

pub view Drawing() {
  <section class="board drawing dark" aria-label={say(:cross_section)}>
    if state.answers is some(plan) {
      <Captions plan={plan}/>
      <StrandPattern/>
      <Zoomable label={say(:cross_section)}>
        <div class="pair pictures">
          <PackedSection plan={plan} palette={state.palette} shows_spares={state.shows_spares}/>
          <EstimateSection plan={plan}/>
        </div>
      </Zoomable>
      <Legend plan={plan}/>
    } else if state.wire_count == 0 {
      <p class="blank">{say(:no_wires)}</p>
    } else {
      <p class="blank" role="alert">{say(:too_many_wires(state.wire_count, max_wires))}</p>
    }
  </section>
}

view Captions(plan: Plan) {
  gap = plan.estimate - plan.bundle.diameter

  <dl class="pair captions">
    <div id="packed">
      <dt>{say(:packed_bundle)}</dt>
      <dd class="figure">"{plan.bundle.diameter} mm"</dd>
      <dd>{say(:packed_detail(plan.bundle.wires.size, plan.bundle.density()))}</dd>
    </div>
    <div id="estimate">
      <dt>{say(:area_estimate)}</dt>
      <dd class="figure">"{plan.estimate} mm"</dd>
      <dd class.short={gap < 0}>
        if gap > 0 {
          {say(:estimate_over("{gap}"))}
        } else if gap < 0 {
          {say(:estimate_under("{-gap}"))}
        } else {
          {say(:estimate_equal)}
        }
      </dd>
    </div>
  </dl>
}

view Legend(plan: Plan) {
  <ul class="legend">
    if plan.sleeve is not none { <li class="key-sleeve">{say(:sleeve)}</li> }
    if plan.needs.tape > 0 { <li class="key-tape">{say(:tape)}</li> }
    if state.shows_spares { <li class="key-spare">{say(:spares)}</li> }
    <li class="key-area">{say(:wire_area)}</li>
    <li class="key-outline">{say(:packed_outline)}</li>
  </ul>
}
