// The builder's numbers, and the plywood that's on sale.
import ../rules/clearance { anchor_clearance }
import ../rules/job { Job, Marking, Seams }
import ../rules/plywood { Thickness, Wood }
import ../rules/stock { Grain }
import ../state
import ./length_field { LengthField }

pub view Fastening() {
  job = state.current

  <section class="card stack">
    <h2 id="builder" tabindex="-1">"From your builder"</h2>
    <p class="muted">
      "The right numbers depend on your wall and your winds, so ask. The ones that you start with here are only examples."
    </p>
    <div class="pairs">
      <LengthField
        label="Overlap"
        hint="Onto the wall, on each side"
        measure={:overlap}
        length={job.overlap}
        on.enter={state.change(it => it.overlap = value)}
      />
      <LengthField
        label="Fastener spacing"
        hint="Never farther apart than this"
        measure={:spacing}
        length={job.spacing}
        on.enter={state.change(it => it.spacing = value)}
      />
      <LengthField
        label="Edge distance"
        hint="From panel edge to anchors"
        measure={:inset}
        length={job.inset}
        on.enter={state.change(it => it.inset = value)}
      />
      <SelectField
        label="Grain may run"
        options={Grain.all.map(it => (it.name, it.label))}
        value={job.grain}
        on.change={state.change(it => it.grain = value)}
      />
      <SelectField
        label="Seams"
        hint="Moving them can save sheets"
        options={Seams.all.map(it => (it.name, it.label))}
        value={job.seams}
        on.change={state.change(it => it.seams = value)}
      />
      <LengthField
        label="Narrowest part"
        hint="If a seam is moved or entered"
        measure={:narrowest}
        length={job.narrowest}
        on.enter={state.change(it => it.narrowest = value)}
      />
      <SelectField
        label="Drilling marks"
        options={Marking.all.map(it => (it.name, it.label))}
        value={job.marking}
        on.change={state.change(it => it.marking = value)}
      />
    </div>
    if job.lacks_overlap() { <p class="danger">{overlap_advice(job)}</p> }
  </section>
}

pub fn overlap_advice(job: Job) -> Text {
  (more, least) =
    (job.units.measure(anchor_clearance(job.units)), job.units.measure(job.least_overlap()))
  "The overlap has to be at least {more} more than the edge distance, so {least} or more."
}

pub view Plywood() {
  job = state.current

  <section class="card stack">
    <h2 id="plywood" tabindex="-1">"Plywood and saw"</h2>
    <div class="pairs">
      <LengthField
        label="Sheet width"
        measure={:sheet}
        length={job.sheet_width}
        on.enter={state.change(it => it.sheet_width = value)}
      />
      <LengthField
        label="Sheet length"
        measure={:sheet}
        length={job.sheet_length}
        on.enter={state.change(it => it.sheet_length = value)}
      />
      <SelectField
        label="Thickness"
        options={Thickness.all.map(it => (it.name, it.label))}
        value={job.thickness}
        on.change={state.change(it => it.thickness = value)}
      />
      <SelectField
        label="Wood"
        options={Wood.all.map(it => (it.name, it.label))}
        value={job.wood}
        on.change={state.change(it => it.wood = value)}
      />
      <LengthField
        label="Blade width"
        hint="What each cut turns to dust"
        measure={:kerf}
        length={job.kerf}
        on.enter={state.change(it => it.kerf = value)}
      />
    </div>
  </section>
}

// Each option has its case's name, and then what the page calls it.
view SelectField(label: Str, options: [(Str, Str)], hint: Str = "", ...select) {
  <label>
    {label}
    <select aria-label={label} ...>
      for (name, words) in options key name { <option value={name}>{words}</option> }
    </select>
    if not hint.is_empty() { <small>{hint}</small> }
  </label>
}
