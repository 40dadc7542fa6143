// How a section's band, and a status, are drawn.
import icons { Icon }
import ../../share/bands { Serial, Status, last_serial }
import ../../share/checks { Check }
import ../../share/standings { Standing }
import ./axis { Axis }

pub fn axis_for(sections: [Standing]) -> Axis {
  Axis.around(sections.flat_map(section => {
    pinned(section).map(it => it.first_serial) + later_starts(section) + color_changes(section)
  }))
}

// After a move, these needn't be at a pin or a mark.
fn color_changes(section: Standing) -> List<Serial> {
  section.stretches(1, last_serial)
    .filter_map(run => if run.first > 1 { Serial.of(run.first) } else { none })
}

// A change is checked on later wordings too, but its pin is for the one that it falls in.
fn pinned(section: Standing) -> List<Check> {
  section.wordings.flat_map(wording => {
    wording.checks()
      .filter(it => it.subject is not :original and wording.pumps.has(it.first_serial))
  })
}

fn later_starts(section: Standing) -> List<Serial> {
  section.wordings.map(it => it.pumps.first).filter(serial => serial > 1)
}

pub view Ruler(axis: Axis, pump: Serial? = none) {
  <div class="ruler">
    for tick in axis.ticks() key tick {
      <span style.--at={axis.offset(tick)}><small>"{tick}"</small></span>
    }
    if pump is some(serial) and axis.has(serial) {
      <b style.--at={middle_of(axis, serial)}>"{serial}"</b>
    }
  </div>
}

fn middle_of(axis: Axis, serial: Serial) -> F64 { axis.offset(serial) + axis.width_of(1) / 2.0 }

// The band has a mark where each later wording begins, a pin at each change, and a line at the pump
// that's been looked up. A click on it is a shortcut for typing that pump's number.
pub view BandBar(section: Standing, axis: Axis, pump: Serial? = none, on.pick: Serial) {
  description = section.describe()

  <div
    class="band"
    role="presentation"
    on.click={if event.width > 0.0 { on.pick(axis.serial_at(event.x / event.width)) }}
  >
    <span class="sr-only">{description}</span>
    for run in section.stretches(axis.low, axis.high) {
      <span
        class="run is-{run.status.name}"
        style.width="{axis.width_of(run.last - run.first + 1)}%"
        data-tip={description}
      ></span>
    }
    for serial in later_starts(section) if axis.has(serial) {
      <span
        class="wording-start"
        style.left="{axis.offset(serial)}%"
        data-tip="A new wording begins at {serial}"
      ></span>
    }
    for check in pinned(section) if axis.has(check.first_serial) {
      <span
        class="pin is-{check.status.name}"
        style.left="{axis.offset(check.first_serial)}%"
        data-tip="{check.label}, from {check.first_serial}. {check.summary}"
      ></span>
    }
    if pump is some(serial) and axis.has(serial) {
      <span class="pump-line" style.left="{middle_of(axis, serial)}%"></span>
    }
  </div>
}

pub view ExampleBand() {
  <div class="example" aria-hidden="true">
    for status in Status.all.reversed() key status {
      <div><div class="run is-{status.name}"></div>{status.label}</div>
    }
  </div>
}

pub view Legend() {
  <ul class="legend" aria-label="Key">
    for status in Status.all.reversed() key status {
      <li><span class="run is-{status.name}"></span>{status.label}</li>
    }
    <li><span class="pin is-unchecked"></span>"A change with no verdict"</li>
    <li><span class="pin is-confirmed"></span>"Cleared"</li>
    <li><span class="pin is-wrong"></span>"Needs a rewrite"</li>
    <li><span class="wording-start"></span>"A new wording begins"</li>
  </ul>
}

pub view StatusIcon(status: Status) {
  match status {
    :confirmed => <Icon name={icons.circle_check}/>
    :unchecked => <Icon name={icons.circle_dashed}/>
    :wrong => <Icon name={icons.octagon_x}/>
  }
}

pub table tone_of(status: Status) -> Literal {
  :confirmed => "success"
  :unchecked => "warning"
  :wrong     => "danger"
}

pub view StatusBadge(status: Status, label: Str? = none) {
  <span class="badge {tone_of(status)}">
    <StatusIcon status={status}/>{label else status.label}
  </span>
}
