// Entering a pump's serial number, and counting how the sections stand for it.
import icons { Icon }
import ../../share/bands { Serial, Status }
import ../../share/standings { Standing }
import ./band_views { StatusIcon, tone_of }

pub view PumpForm(pump: Serial?, on.look_up: Serial) {
  fn look_up(serial: Serial) { on.look_up(serial) }

  // allow(unchecked-edit): Looking a pump up saves nothing.
  <form
    class="nameplate"
    role="search"
    key={pump else 0}
    data-never-store=""
    on.submit={look_up(form)}
  >
    <div>
      <label>
        "Pump serial number"
        <input
          name="serial"
          inputmode="numeric"
          autocomplete="off"
          required
          value={pump.map(it => "{it}") else ""}
        />
      </label>
    </div>
    <button class="primary"><Icon name={icons.search}/>"Look up"</button>
  </form>
}

pub view Tally(sections: List<Standing>, serial: Serial) {
  <dl class="tally">
    for status in Status.all.reversed() key status {
      <div>
        <dt class={tone_of(status)}><StatusIcon status={status}/>{status.label}</dt>
        <dd>
          "{sections.count(it => it.status(serial) == status)}"
          <small>" of {sections.size}"</small>
        </dd>
      </div>
    }
  </dl>
}

pub view FormerNumbers(numbers: List<Text>) {
  if not numbers.is_empty() {
    <span class="formerly">"formerly {numbers.join(", ")}"</span>
  }
}
