import icons { Icon }
import ../state
import ../words { say }

pub view Toolbar() {
  <div class="row toolbar">
    <button class="ghost" disabled={not state.can_undo} on.click={state.go_back()}>
      <Icon name={icons.undo_2}/><span>{say(:undo)}</span>
    </button>
    <button class="ghost" disabled={not state.can_redo} on.click={state.go_forward()}>
      <Icon name={icons.redo_2}/><span>{say(:redo)}</span>
    </button>
    <button
      class="ghost"
      disabled={state.inputs.wires.is_empty()}
      on.click={state.change(job => job.wires.clear())}
    >
      <Icon name={icons.eraser}/><span>{say(:clear_wires)}</span>
    </button>
  </div>
}
