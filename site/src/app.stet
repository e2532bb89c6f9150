import icons { Icon }
import site
import widgets/toasts
import ./state
import ./views/openings { Openings }
import ./views/presses { watch_presses }
import ./views/results { Results }
import ./views/settings { Fastening, Plywood }
import ./views/toolbar { Toolbar }

const config = site.Config { base: "./" }

view Page() {
  <header class="masthead">
    <Icon name={icons.wind}/>
    <hgroup>
      <h1>"Plywood for Storm Shutters"</h1>
      <p>"Measure once, and make one trip to the lumber yard."</p>
    </hgroup>
    <Toolbar/>
  </header>
  <main class="workbench" on.mount={watch_presses()}>
    <div class="entries screen-only">
      <div class="fields stack">
        <Fastening/>
        <Openings/>
        <Plywood/>
      </div>
      // Focusing a heading scrolls just the fields, and leaves the plan where it is.
      <nav class="row" aria-label="Fields">
        <span class="muted">"Scroll to"</span>
        <button class="link" on.click={Window.focus("builder")}>"Builder's numbers"</button>
        <button class="link" on.click={Window.focus("openings")}>"Openings"</button>
        <button class="link" on.click={Window.focus("plywood")}>"Plywood"</button>
      </nav>
    </div>
    <Results outcome={state.outcome}/>
  </main>
  <toasts.ToastList/>
}
