// A report on the manual for one pump, with the reason for each doubt. It's fit to print.
import icons { Icon }
import locale
import router
import ../../share/bands { Serial, Status }
import ../../share/checks { doubts_for, objections_for }
import ../../share/standings { Standing }
import ../../src/standing
import ./band_views { StatusIcon, tone_of }
import ./check_views { CheckList }
import ./layout { Shell }
import ./pump_views { FormerNumbers, PumpForm, Tally }

view PumpScreen(serial: Serial) at "/pumps/{serial}" in Shell {
  live report = await Server.standing.report(serial)

  <title>"Pump {serial}"</title>
  <DatedHeader heading="Report for pump {serial}" shown={@report}>
    <a class="button screen-only" href="/pumps/{serial}/manual">
      <Icon name={icons.book_open}/>"This pump's own manual"
    </a>
  </DatedHeader>
  <div class="card lookup">
    <PumpForm pump={serial} on.look_up={router.push("/pumps/{value}")}/>
    <Tally sections={@report.sections} serial={serial}/>
  </div>
  for status in Status.all key status {
    group = @report.sections.filter(section => section.status(serial) == status)
    if not group.is_empty() {
      <section class="report" aria-label={status.label}>
        <h2 class="row {tone_of(status)}"><StatusIcon status={status}/>{heading_for(status)}</h2>
        for section in group { <ReportEntry section={section} serial={serial}/> }
      </section>
    }

    // The warnings stay together, at the top.
    if status is :wrong and not @report.retired.is_empty() {
      <RetiredWarnings sections={@report.retired} serial={serial}/>
    }
  }
}

pub view DatedHeader<T: Owned + Copy + Equal>(heading: Str, shown: T, children: view()) {
  var fetched_at = Clock.now()

  // What's shown follows other people's work, so its time has to as well.
  task keep_the_time {
    restart on shown

    @fetched_at = Clock.now()
  }

  <header>
    <hgroup><h1>{heading}</h1><p>"Looked up {locale.date_time(@fetched_at)}"</p></hgroup>
    children()
    <button class="screen-only" on.click={Window.print()}>
      <Icon name={icons.printer}/>"Print"
    </button>
  </header>
}

pub view RetiredWarnings(sections: List<Standing>, serial: Serial) {
  <section class="report" aria-label="Retired">
    <h2 class="row danger">
      <StatusIcon status={:wrong}/>"Retired and wrong: don't follow these in a printed manual"
    </h2>
    for section in sections {
      <ReportEntry section={section} serial={serial} has_only_objections={true}/>
    }
  </section>
}

table heading_for(status: Status) -> Str {
  :wrong     => "Wrong: don't follow these on this pump"
  :unchecked => "Unchecked: these may be out of date"
  :confirmed => "Confirmed: engineers have vouched for these"
}

view ReportEntry(section: Standing, serial: Serial, has_only_objections: Bool = false) {
  wording = section.wording_for(serial)
  reasons = if has_only_objections {
    objections_for(serial, wording.batch_for(serial).checks)
  } else {
    doubts_for(serial, wording.batch_for(serial).checks)
  }

  <div class="report-entry">
    <div class="two-lines">
      <a href="/sections/{section.id}">{section.heading(serial)}</a>
      <FormerNumbers numbers={section.former_numbers}/>
      <small>{wording.part_labels()}</small>
      <small>"{wording.pumps.label()} · Revision {wording.revision}"</small>
    </div>
    if reasons.is_empty() {
      <p class="muted">{section.describe()}</p>
    } else {
      <CheckList checks={reasons} is_for_paper={true}/>
    }
  </div>
}
