// The board: a band for each section, and how they all stand for one pump.
import icons { Icon }
import router
import ../../share/bands { Serial, Status, last_serial }
import ../../src/standing { Standing }
import ./band_views { StatusIcon, tone_of }
import ./board_table { BoardTable }
import ./layout { Shell }
import ../../src/account

view BoardScreen(pump: Serial? = none) at "/" in Shell {
  live me = await Server.account.me()
  live sections = await Server.standing.all()

  <title>"Manual health"</title>
  <header>
    <hgroup>
      <h1>"Manual health"</h1>
      <p>"How far engineers have vouched for each section, by serial number."</p>
    </hgroup>
    if @me.duties.has(:write) {
      <a class="button" href="/new-section"><Icon name={icons.plus}/>"Add a section"</a>
    }
  </header>
  if @sections.is_empty() {
    <div class="empty">
      <Icon name={icons.book_open}/>
      <h2>"The manual has no sections yet"</h2>
      <p>
        "Writers list each section and its parts. Engineers log design changes, and check the sections against them."
      </p>
    </div>
  } else {
    <div class="card lookup">
      <PumpForm pump={pump} on.look_up={router.push("/?pump={value}")}/>
      <div class="stack">
        <div class="row">
          if pump is some(serial) {
            <h2>"For pump {serial}"</h2>
            <a href="/" class="end">"Back to the newest pumps"</a>
          } else {
            <h2>"For the newest pumps, with every change"</h2>
          }
        </div>
        <Tally sections={@sections} serial={pump else last_serial}/>
      </div>
    </div>
    <BoardTable sections={@sections} pump={pump} on.pick={router.replace("/?pump={value}")}/>
  }
}

pub view PumpForm(pump: Serial?, on.look_up: Serial) {
  fn look_up(serial: Serial) { on.look_up(serial) }

  <form
    class="nameplate"
    role="search"
    key={pump else 0}
    data-never-store=""
    on.submit={look_up(form)}
  >
    <div>
      <label>
        "Pump serial number"
        <input
          name="serial"
          inputmode="numeric"
          autocomplete="off"
          required
          value={pump.map(it => "{it}") else ""}
        />
      </label>
    </div>
    <button class="primary"><Icon name={icons.search}/>"Look up"</button>
  </form>
}

pub view Tally(sections: List<Standing>, serial: Serial) {
  <dl class="tally">
    for status in Status.all.reversed() key status {
      <div>
        <dt class={tone_of(status)}><StatusIcon status={status}/>{status.label}</dt>
        <dd>
          "{sections.count(it => it.band.at(serial) == status)}"
          <small>" of {sections.size}"</small>
        </dd>
      </div>
    }
  </dl>
}
