import browser
import site
import widgets/toasts
import ./state
import ./views/answers { Answers }
import ./views/drawing { Drawing }
import ./views/grommet_list { GrommetList }
import ./views/open_file { OpeningQuestion }
import ./views/order_list { OrderList }
import ./views/overview { Overview }
import ./views/presses
import ./views/sleeve_list { SleeveList }
import ./views/taping { Taping }
import ./views/toolbar { Toolbar }
import ./views/wire_list { WireList }
import ./words { say }

const config = site.Config { base: "./", wasm: ["site/src/search/packer"] }

view Page() {
  <main
    class="page"
    class.lone={state.inputs.branches.size == 1}
    on.mount={finish_entries_in_time()}
    on.pointerdown={presses.remember(event)}
  >
    <header class="masthead">
      <img src="icon.svg" alt="" width="44" height="44"/>
      <hgroup><h1>{say(:title)}</h1><p>{say(:tagline)}</p></hgroup>
      <Toolbar/>
    </header>
    if state.is_save_unreadable {
      <p class="alert warning" role="alert">{say(:unreadable_save)}</p>
    }
    <Overview/>
    // With the key, nothing that's half typed or zoomed is carried over to another branch.
    <SelectedBranch key={state.selected.id}/>
    <OrderList/>
    <div class="size-lists"><SleeveList/><GrommetList/></div>
    <OpeningQuestion/>
    <toasts.ToastList/>
  </main>
}

view SelectedBranch() {
  <div class="workbench"><WireList/><Drawing/></div>
  <Answers/>
  <Taping/>
}

// An entry counts when the focus leaves its field, but Ctrl+P, a reload and closing the tab don't
// move the focus.
fn finish_entries_in_time() {
  window.on_beforeprint(_ => leave_field())
  window.on_pagehide(_ => leave_field())
}

fn leave_field() {
  if document.active_element?.as<HTMLInputElement>() is some(field) { field.blur() }
}
