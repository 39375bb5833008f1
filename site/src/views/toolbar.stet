import icons { Icon }
import locale
import ./open_file { OpenFileButton }
import ./presses { SinglePressButton }
import ./save_file { SaveFileButton }
import ../state
import ../words { say }

pub view Toolbar() {
  <div class="row toolbar">
    <button class="ghost" disabled={not state.can_undo} on.click={state.go_back()}>
      <Icon name={icons.undo_2}/><span>{say(:undo)}</span>
    </button>
    <button class="ghost" disabled={not state.can_redo} on.click={state.go_forward()}>
      <Icon name={icons.redo_2}/><span>{say(:redo)}</span>
    </button>
    <SinglePressButton
      class="ghost"
      disabled={state.selected.wires.is_empty()}
      on.press={state.change_branch(branch => branch.wires.clear())}
    >
      <Icon name={icons.eraser}/><span>{say(:clear_wires)}</span>
    </SinglePressButton>
    <OpenFileButton/>
    <SaveFileButton/>
    <button class="ghost" on.click={Window.print()}>
      <Icon name={icons.printer}/><span>{say(:print)}</span>
    </button>
    <LanguageLink/>
  </div>
}

// Each language is a document of its own. A static host goes by its name, and Stet's own server by
// the query.
view LanguageLink() {
  if locale.language() == "en" {
    <a class="button" href="index.es-MX.html?lang=es-MX" lang="es">"Español"</a>
  } else {
    <a class="button" href="index.html?lang=en" lang="en">"English"</a>
  }
}
