// The controls for dipping, and the count of specks.
import icons { Icon }
import ./cards { Wardrobe }
import ./keeping { Keep }
import ./portrait
import ./studio
import ./studio/controls

pub view LakePanel() {
  <div class="panel lake">
    <Dipping/>
    <Ledger/>
    <div class="pairs">
      <Keep/>
      <Wardrobe/>
      <button
        data-tip="Dissolve all the salt, and keep the threads"
        disabled={not studio.can_rinse}
        on.click={studio.rinse()}
      >
        <Icon name={icons.droplets}/>"Rinse"
      </button>
      <button data-tip="Save a picture of the dress" on.click={portrait.save()}>
        <Icon name={icons.download}/>"Picture"
      </button>
    </div>
  </div>
}

view Dipping() {
  <section>
    <h2>"Dip"</h2>
    <div class="winch">
      <button class="primary" on.click={studio.lower_or_lift()}>
        if studio.winch.phase == :lowered {
          <Icon name={icons.arrow_up_from_line}/>"Lift it out"
        } else {
          <Icon name={icons.arrow_down_to_line}/>"Lower it in"
        }
      </button>
      <p
        class="outlook"
        class.at-risk={studio.outlook.doomed_specks > 0}
        class.near-limit={studio.is_near_limit}
        role="status"
      >
        {studio.status}
      </p>
    </div>
    <label>
      <span class="spread">"Depth" <span class="muted">"{controls.dip_percent}%"</span></span>
      <input
        type="range"
        aria-label="Depth"
        min="10"
        max="100"
        value={controls.dip_percent}
        on.input={controls.set_dip(value)}
      />
    </label>
    <label>
      <input
        type="checkbox"
        role="switch"
        checked={controls.is_hurried}
        on.change={controls.toggle_hurry()}
      />
      "Hurry the salt"
    </label>
  </section>
}

view Ledger() {
  live dissolved = studio.lake.dissolved.size
  live attached = studio.lake.dress.salt
  live fallen = studio.lake.fallen

  <section>
    <h2>"Every speck"</h2>
    <div class="shares" aria-hidden="true">
      <span class="dissolved" style.flex-grow="{@dissolved}"></span>
      <span class="attached" style.flex-grow="{@attached}"></span>
      <span class="fallen" style.flex-grow="{@fallen}"></span>
    </div>
    <dl class="ledger">
      <div class="dissolved"><dt>"Dissolved"</dt><dd>{@dissolved.with_commas()}</dd></div>
      <div class="attached"><dt>"Attached"</dt><dd>{@attached.with_commas()}</dd></div>
      <div class="fallen"><dt>"Fallen"</dt><dd>{@fallen.with_commas()}</dd></div>
      <div class="total">
        <dt>"Total"</dt><dd>{(@dissolved + @attached + @fallen).with_commas()}</dd>
      </div>
    </dl>
  </section>
}
