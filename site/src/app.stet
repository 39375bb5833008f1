import site
import widgets/toasts
import ./views/drawing { Drawing }
import ./views/wire_list { WireList }
import ./words { say }

const config = site.Config { base: "./", wasm: ["site/src/search/packer"] }

view Page() {
  <main class="page">
    <header class="masthead">
      <img src="icon.svg" alt="" width="44" height="44"/>
      <hgroup><h1>{say(:title)}</h1><p>{say(:tagline)}</p></hgroup>
    </header>
    <div class="workbench"><WireList/><Drawing/></div>
    <toasts.ToastList/>
  </main>
}
