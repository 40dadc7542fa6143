// One pump's own manual, with each section's status above its words. It's fit to print.
import ../../share/bands { Serial, Status }
import ../../src/manual { Page }
import ./band_views { StatusIcon, tone_of }
import ./check_views { CheckList }
import ./layout { Shell }
import ./pump_screen { DatedHeader, RetiredWarnings }
import ./pump_views { FormerNumbers }
import ./revision_views { Paragraphs }

view ManualScreen(serial: Serial) at "/pumps/{serial}/manual" in Shell {
  live manual = await Server.manual.for_pump(serial)

  <title>"Pump {serial}'s own manual"</title>
  <DatedHeader heading="Pump {serial}'s own manual" shown={@manual}>
    <a class="button screen-only" href="/pumps/{serial}">"Back to the report"</a>
  </DatedHeader>
  if not @manual.retired.is_empty() {
    <RetiredWarnings sections={@manual.retired} serial={serial}/>
  }
  if @manual.pages.is_empty() { <p class="empty">"The manual has no sections."</p> }
  for page in @manual.pages { <PumpPage page={page}/> }
}

view PumpPage(page: Page) {
  status = page.status

  <section class="pump-page">
    <header>
      <div class="two-lines">
        <h2>"{page.number} {page.title}"</h2>
        <FormerNumbers numbers={page.former_numbers}/>
        <small>"{page.pumps.label()} · Revision {page.revision}"</small>
      </div>
      <p class="row {tone_of(status)}"><StatusIcon status={status}/><b>{advice_for(status)}</b></p>
      if not page.objections.is_empty() {
        <CheckList checks={page.objections} is_for_paper={true}/>
      }
    </header>
    <div class="manual-page"><Paragraphs text={page.text}/></div>
  </section>
}

table advice_for(status: Status) -> Str {
  :wrong     => "Wrong: don't follow this on this pump"
  :unchecked => "Unchecked: this may be out of date"
  :confirmed => "Confirmed for this pump"
}
