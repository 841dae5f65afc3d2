// The tools for making a dress.
import icons { Icon }
import ./help { Help }
import ./patterns { Pattern }
import ./studio
import ./studio/controls
import ./tool { Tool }

pub view SewingPanel() {
  <div class="panel sewing">
    <hgroup>
      <h1>"Dress in the Salt Lake"</h1>
      <p>"Draw a garment in thread, lower it into the brine, and let the salt finish it."</p>
    </hgroup>
    <Tools/>
    <Patterns/>
    <Help/>
  </div>
}

view Tools() {
  <section>
    <div class="spread">
      <h2>"Draw"</h2>
      <div class="history">
        <button
          class="ghost icon"
          aria-label="Undo"
          data-tip="Undo"
          disabled={not studio.can_undo}
          on.click={studio.undo()}
        >
          <Icon name={icons.undo_2}/>
        </button>
        <button
          class="ghost icon"
          aria-label="Redo"
          data-tip="Redo"
          disabled={not studio.can_redo}
          on.click={studio.redo()}
        >
          <Icon name={icons.redo_2}/>
        </button>
      </div>
    </div>
    <div class="tools" role="group" aria-label="Tool">
      for tool in Tool.all {
        <button
          class="tool-{tool.name}"
          aria-pressed={controls.tool == tool}
          disabled={not studio.is_dry}
          on.click={controls.pick(tool)}
        >
          <ToolIcon tool={tool}/>
          {tool.label}
        </button>
      }
    </div>
    <p class="hint">
      if studio.is_dry { {controls.hint} } else { "Lift the dress out to work on it." }
    </p>
    <label>
      <input
        type="checkbox"
        role="switch"
        checked={controls.is_mirrored}
        on.change={controls.toggle_mirror()}
      />
      "Mirror left and right"
    </label>
  </section>
}

view ToolIcon(tool: Tool) {
  match tool {
    :thread => <Icon name={icons.line_squiggle}/>
    :drape => <Icon name={icons.spline}/>
    :wax => <Icon name={icons.brush}/>
    :snip => <Icon name={icons.scissors}/>
    :sponge => <Icon name={icons.bubbles}/>
  }
}

view Patterns() {
  <section>
    <h2>"Start afresh"</h2>
    <div class="pairs">
      for pattern in Pattern.all {
        <button disabled={not studio.is_dry} on.click={studio.start_from(pattern.sketch())}>
          {pattern.label}
        </button>
      }
    </div>
  </section>
}
