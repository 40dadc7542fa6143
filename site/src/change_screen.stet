// One design change, and the wordings that it involves.
import locale
import widgets/dialog
import ../../src/account
import ../../src/change_log { Involved, LoggedChange }
import ../../src/changes
import ./check_views { CheckBadge }
import ./layout { Field, Shell }
import ./wording_links { CheckInLink }

view ChangeScreen(number: Int) at "/changes/{number}" in Shell {
  live me = await Server.account.me()
  live details = await Server.change_log.one(number)
  live change = @details.change
  live is_engineer = @me.duties.has(:vouch)
  var is_withdrawing = false

  <title>"{@change.code}: {@change.part}"</title>
  <header>
    <hgroup>
      <h1>"{@change.part}, from serial {@change.first_serial}"</h1>
      <p>"{@change.code} · Logged by {@change.engineer}, {locale.date_time(@change.at)}"</p>
    </hgroup>
    if @details.withdrawal_refusal is none {
      <button on.click={@is_withdrawing = true}>"Withdraw"</button>
    }
  </header>
  <p class="card change-summary">{@change.summary}</p>
  if @details.withdrawal is some(withdrawal) {
    effect = if @change.wordings.all(it => it.objection?.is_change_dropped == true) {
      "no longer counts"
    } else {
      "only counts for their own sections"
    }
    <p class="alert">
      "{withdrawal.engineer} withdrew this on {locale.date_time(withdrawal.at)}, so it {effect}: “{withdrawal.reason}”"
    </p>
  }
  if @details.withdrawal is none or not @change.wordings.is_empty() {
    <section>
      <h2>"Sections involved"</h2>
      if @change.wordings.is_empty() {
        <p class="empty">"No section of the manual describes this part for these pumps."</p>
      }
      if @details.withdrawal is not none and @change.wordings.any(it => it.status is :wrong) {
        <p>"An objection over this change stands until an engineer answers it."</p>
      }
      <ul class="list">
        for wording in @change.wordings key "{wording.id} {wording.pumps.first}" {
          <InvolvedRow wording={wording} may_check={@is_engineer and not wording.is_mine}/>
        }
      </ul>
      if @is_engineer and @details.withdrawal is none and @details.withdrawal_refusal is some(why) {
        <p class="muted">"Logged by mistake? {why}"</p>
      }
    </section>
  }
  if @is_withdrawing {
    <WithdrawDialog change={@change} on.close={@is_withdrawing = false}/>
  }
}

view InvolvedRow(wording: Involved, may_check: Bool) {
  <li>
    <div class="two-lines">
      <a href="/sections/{wording.id}">{wording.heading}</a>
      <span class="range">{wording.pumps.label()}</span>
      if wording.objection?.is_revised_since == true {
        <small>"Revised since the objection"</small>
      }
    </div>
    <CheckBadge status={wording.status}/>
    if may_check {
      <CheckInLink
        class="button small"
        id={wording.id}
        version={wording.version}
        pumps={wording.pumps}
        label="Check in on {wording.heading}"
      >
        "Check in"
      </CheckInLink>
    }
  </li>
}

view WithdrawDialog(change: LoggedChange, on.close) {
  <dialog.Dialog aria-label="Withdraw {change.code}?" on.close={on.close()}>
    <form
      on.submit={
        await Server.changes.withdraw(change.number, form)
        on.close()
      }
    >
      <h2>"Withdraw {change.code}?"</h2>
      <p>
        "It stays in the log, but will no longer count, and that can't be undone. Any objection over it stands until an engineer answers it. If only its details are wrong, log the right change first."
      </p>
      <Field label="Reason" name="reason" required autofocus/>
      <footer>
        <button type="button" on.click={on.close()}>"Cancel"</button>
        <button class="danger">"Withdraw the change"</button>
      </footer>
    </form>
  </dialog.Dialog>
}
