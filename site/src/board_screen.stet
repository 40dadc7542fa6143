// The board: a band for each section, and how they all stand for one pump.
import icons { Icon }
import router
import ../../share/bands { Serial, last_serial }
import ../../src/standing
import ./board_table { BoardTable }
import ./layout { Shell }
import ./pump_views { PumpForm, Tally }
import ../../src/account

view BoardScreen(pump: Serial? = none) at "/" in Shell {
  live me = await Server.account.me()
  live sections = await Server.standing.all()
  live retired = await Server.standing.retired()

  <title>"Manual health"</title>
  <header>
    <hgroup>
      <h1>"Manual health"</h1>
      <p>"How far engineers have vouched for each section, by serial number."</p>
    </hgroup>
    if @me.duties.has(:write) {
      <a class="button" href="/new-section"><Icon name={icons.plus}/>"Add a section"</a>
    }
  </header>

  // A retired section may still be on a pump's report.
  if not (@sections.is_empty() and @retired.is_empty()) {
    <div class="card lookup">
      <PumpForm pump={pump} on.look_up={router.push("/?pump={value}")}/>
      <div class="stack">
        <div class="row">
          if pump is some(serial) {
            <h2>"For pump {serial}"</h2>
            <a href="/pumps/{serial}">"See why"</a>
            <a href="/" class="end">"Back to the newest pumps"</a>
          } else {
            <h2>"For the newest pumps, with every change"</h2>
          }
        </div>
        <Tally sections={@sections} serial={pump else last_serial}/>
      </div>
    </div>
  }
  if @sections.is_empty() {
    <div class="empty">
      <Icon name={icons.book_open}/>
      <h2>"The manual has no sections yet"</h2>
      <p>
        "Writers list each section and its parts. Engineers log design changes, and check the sections against them."
      </p>
    </div>
  } else {
    <BoardTable sections={@sections} pump={pump} on.pick={router.replace("/?pump={value}")}/>
  }
  if not @retired.is_empty() {
    <details>
      <summary>{@retired.size.with_noun("retired section", "retired sections")}</summary>
      <ul class="list">
        for section in @retired {
          <li><a href="/sections/{section.id}">{section.heading(pump else last_serial)}</a></li>
        }
      </ul>
    </details>
  }
}
