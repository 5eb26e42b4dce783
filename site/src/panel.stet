// The controls and figures beside the plate.
import icons { Icon }
import ./commands
import ./flow/patterns { Pattern }
import ./flow/forces { Force }
import ./flow/syrups { Syrup }
import ./inks { Ink }
import ./keeping/shelf { Shelf }
import ./print { steps_per_second }
import ./session { Standing }
import ./studio
import ./tools { Tool }

// The choices scroll if they must, and what's below them stays in view.
pub view Panel() {
  <aside>
    <div class="choices">
      <h1>"Fingers Between Glass Plates"</h1>
      <Tools/>
      <p class="hint muted">{studio.tool.hint}</p>
      <Inks/>
      <Forces/>
      <Patterns/>
      <Syrups/>
      <div class="actions">
        <button on.click={studio.show_next_design()}>
          <Icon name={icons.skip_forward}/>"Next"
        </button>
        <button class="ghost" on.click={commands.show_help()}>"How it works"</button>
      </div>
      <Shelf/>
    </div>
    <Actions/>
    if studio.standing is some(now) {
      <TimeSlider strokes={now.shown.strokes} end={now.end.strokes}/>
    }
    if studio.report is some(report) { <Figures standing={report}/> }
  </aside>
}

table icon_for(tool: Tool) -> icons.Drawing {
  :inject => icons.syringe
  :press  => icons.pointer
  :etch   => icons.pen_tool
  :seal   => icons.lock
  :unseal => icons.lock_open
}

view Tools() {
  <fieldset aria-label="Tool">
    for tool in Tool.all {
      <button aria-pressed={tool == studio.tool} on.click={studio.choose_tool(tool)}>
        <Icon name={icon_for(tool)}/>{tool.label}
      </button>
    }
  </fieldset>
}

view Inks() {
  <fieldset>
    <legend>"Ink"</legend>
    for ink in Ink.all {
      <button
        class="swatch {ink.name}"
        aria-label={ink.label}
        aria-pressed={ink == studio.ink}
        on.click={studio.choose_ink(ink)}
      ></button>
    }
  </fieldset>
}

view Forces() {
  <fieldset>
    <legend>"Force"</legend>
    for force in Force.all {
      <button aria-pressed={force == studio.force} on.click={studio.choose_force(force)}>
        {force.label}
      </button>
    }
  </fieldset>
}

view Patterns() {
  <fieldset class="grooves">
    <legend>"Grooves in the glass"</legend>
    for pattern in Pattern.all {
      <button aria-pressed={pattern == studio.pattern} on.click={studio.choose_pattern(pattern)}>
        {pattern.label}
      </button>
    }
    <button class="polish" data-tip="Remove the hand scratches" on.click={studio.polish()}>
      <Icon name={icons.eraser}/>"Polish"
    </button>
  </fieldset>
}

view Syrups() {
  <fieldset>
    <legend>"Fresh plate of"</legend>
    for syrup in Syrup.all {
      <button aria-pressed={syrup == studio.syrup} on.click={studio.choose_syrup(syrup)}>
        {syrup.label}
      </button>
    }
  </fieldset>
}

view Actions() {
  <div class="actions">
    <button on.click={studio.toggle_pump()}>
      if studio.is_paused {
        <Icon name={icons.play}/>"Pump"
      } else {
        <Icon name={icons.pause}/>"Pause"
      }
    </button>
    <button disabled={studio.standing?.can_undo != true} on.click={studio.undo()}>
      <Icon name={icons.undo_2}/>"Undo"
    </button>
    <button disabled={studio.standing?.can_redo != true} on.click={studio.redo()}>
      <Icon name={icons.redo_2}/>"Redo"
    </button>
    <button on.click={studio.save_picture()}><Icon name={icons.download}/>"Save"</button>
  </div>
}

// The slider's last step is its end, which needn't be a whole second.
view TimeSlider(strokes: Size, end: Size) {
  reading = "{in_seconds(strokes)} of {in_seconds(end)} s"

  <div class="time">
    <label for="time">"Time"</label>
    <input
      id="time"
      type="range"
      min="0"
      max={end.ceil_div(steps_per_second)}
      value={Size(strokes.ceil_div(steps_per_second))}
      aria-valuetext={reading}
      on.input={studio.seek(value)}
    />
    <span aria-hidden="true">{reading}</span>
  </div>
}

fn in_seconds(strokes: Int) -> Text { (F64(strokes) / steps_per_second).to_fixed(1) }

view Figures(standing: Standing) {
  figures = standing.shown.tally

  <footer>
    <h2>{standing.shown.title()}</h2>
    <p role="status">{describe(standing, studio.is_paused)}</p>
    <dl>
      <dt>"Water in"</dt>
      <dd>{figures.injected.with_commas()}</dd>
      <dt>"Syrup out"</dt>
      <dd>{figures.drained.with_commas()}</dd>
      <dt>"In islands"</dt>
      <dd>{figures.stranded.with_commas()}</dd>
    </dl>
  </footer>
}

fn describe(standing: Standing, is_paused: Bool) -> Str {
  figures = standing.shown.tally
  if standing.is_working { return "Working…" }
  if figures.is_stopped() { return "Nothing has a way out." }
  if is_paused { return "The pump is paused." }
  if figures.injected == 0 { "Waiting for a drop." } else { "The pump is running." }
}
