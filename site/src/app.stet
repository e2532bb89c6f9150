import icons { Icon }
import site
import widgets/toasts
import ./state
import ./views/openings { Openings }
import ./views/results { Results }
import ./views/settings { Fastening, Plywood }
import ./views/toolbar { Toolbar }

const config = site.Config { base: "./" }

view Page() {
  <header class="masthead">
    <Icon name={icons.wind}/>
    <hgroup>
      <h1>"Plywood for Storm Shutters"</h1>
      <p>"Measure once, and make one trip to the lumber yard."</p>
    </hgroup>
    <Toolbar/>
  </header>
  <main class="workbench">
    <div class="entries stack screen-only">
      <Openings/>
      <Fastening/>
      <Plywood/>
    </div>
    <Results outcome={state.outcome}/>
  </main>
  <toasts.ToastList/>
}
