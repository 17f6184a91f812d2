// Asks before a run is struck out or withdrawn, since neither can be undone.
import widgets/dialog
import widgets/toasts
import ../../share/plan { meters }
import ../../share/run { Reason }
import ../../src/runs { ListedRun }
import ./layout { Field }
import ./log_entry { Row }
import ./wording

pub view StrikeDialog(street_id: Str, row: Row, on.close) {
  action strike_out(reason: Reason) {
    skip if running

    was_first = await Server.runs.strike_out(street_id, row.id, reason)
    toasts.show(if was_first { "The run has been struck out." } else { too_late })
    await on.close()
  }

  <dialog.AlertDialog aria-label="Strike out run {row.number}" on.close={on.close()}>
    <form on.submit={strike_out(form)}>
      <h2>"Strike out No. {row.number}?"</h2>
      <p>
        {wording.unbroken(
          "{row.crew}'s run of {meters(row.distance)} from {row.from} stays in the log, but no longer counts as pipe seen."
        )}
        " Everyone can read your name and your reason. This can't be undone."
      </p>
      <Field label="Reason" name="reason" required autocomplete="off" autofocus/>
      <footer>
        <button type="button" on.click={on.close()}>"Cancel"</button>
        <button class="danger">"Strike it out"</button>
      </footer>
    </form>
  </dialog.AlertDialog>
}

pub fn withdraw(street_id: Str, run: ListedRun) {
  report = run.report
  is_sure = await dialog.confirm(
    wording.unbroken(
      "Withdraw your run of {meters(report.distance)} from {report.from} toward {report.toward}?"
    ),
    detail: "It stays in the log, but no longer counts as pipe seen. This can't be undone.",
    accept: "Withdraw it",
    is_destructive: true,
  )

  if not is_sure { return }
  was_first = await Server.runs.withdraw(street_id, run.id)
  toasts.show(if was_first { "Your run has been withdrawn." } else { too_late })
}

const too_late = "That run had already been withdrawn or struck out, so nothing has changed."
