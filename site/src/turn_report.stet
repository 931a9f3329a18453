// What a finished turn gave, with a button for each thing that this person may do about that.
import calls
import icons { Icon }
import locale
import messages
import widgets/dialog
import ../../src/access { ReportAction }
import ../../src/harvests { Verdict }
import ../../src/reports { Filed }
import ../../src/state { Outcome }
import ../../src/turns { ShownTurn }
import ./report_form { ReportForm }

pub view TurnReport(turn: ShownTurn) {
  live actions = turn.report_actions
  var is_editing = false

  if turn.report is some(report) {
    Filed { details, is_accepted, .. } = report.filed
    <div class="report">
      <p class="outcome">
        <strong>{in_words(details.outcome)}</strong>
        <span class="badge" class.warning={not is_accepted}>
          {say(if is_accepted { :accepted } else { :waiting })}
        </span>
      </p>
      if not details.note.is_blank() { <p class="note">{details.note}</p> }
      <p class="verdict" class.counts={report.verdict is :counts}>
        {say(:verdict(report.verdict))}
      </p>
      if not @actions.is_empty() {
        <ReportButtons
          filed={report.filed}
          variety={turn.crop.variety}
          actions={@actions}
          on.change={@is_editing = true}
        />
      }
    </div>
  } else if @actions.has(:make) {
    <div class="row">
      <button class="small" on.click={@is_editing = true}>
        <Icon name={icons.clipboard_pen}/>{say(:make)}
      </button>
    </div>
  }
  if @is_editing and (@actions.has(:make) or @actions.has(:change)) {
    <ReportForm crop={turn.crop} saved={turn.report?.filed.details} on.close={@is_editing = false}/>
  }
}

view ReportButtons(filed: Filed, variety: Text, actions: List<ReportAction>, on.change) {
  live decision = calls.deciding_on(filed)

  action withdraw() {
    skip if running

    if await dialog.confirm(
      say(:withdraw_question(variety)),
      accept: say(:withdraw),
      is_destructive: true,
    ) {
      await Server.reports.withdraw(@decision.seen)
    }
  }

  <div class="row">
    if actions.has(:accept) {
      <button class="small primary" on.click={await Server.reports.accept(@decision.seen)}>
        {say(:accept)}
      </button>
    }
    if actions.has(:reopen) {
      <button class="small" on.click={await Server.reports.reopen(@decision.seen)}>
        {say(:reopen)}
      </button>
    }
    if actions.has(:change) {
      <button class="small" on.click={on.change()}>{say(:change)}</button>
    }
    if actions.has(:withdraw) {
      <button class="small" on.click={withdraw()}>{say(:withdraw)}</button>
    }
  </div>
}

fn in_words(outcome: Outcome) -> Text {
  match outcome {
    :seed(harvest) => say(:seed(harvest.grams, locale.date(harvest.day)))
    :no_seed => say(:no_seed)
  }
}

table Say                       | text: Literal? {
  seed(grams: Int, day: Text)   | `{grams, number} g of seed, harvested on {day}`
  no_seed                       | `No usable seed`
  accepted                      | `Accepted`
  waiting                       | `Not accepted yet`
  verdict(verdict: Verdict)     | `{verdict, select, counts {This harvest counts.} no_seed {It doesn't count, since there's no seed.} crossed {It doesn't count, since the turn has crossed.} other {It doesn't count until a steward accepts it.}}`
  make                          | `Report what it gave`
  change                        | `Change`
  withdraw                      | `Withdraw`
  withdraw_question(name: Text) | `Withdraw the report for {name}?`
  accept                        | `Accept`
  reopen                        | `Reopen`
}

Say is translated
