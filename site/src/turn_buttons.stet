// A button for each thing that the server says this person may do to a turn.
import calls
import icons { Icon }
import messages
import widgets/dialog
import widgets/toasts
import ../../src/requests
import ../../src/turns { ShownTurn }
import ./lengthen_form { LengthenForm }

pub view TurnButtons(turn: ShownTurn) {
  live decision = calls.deciding_on(turn.terms)
  live name = turn.crop.variety
  var is_lengthening = false

  action give_back() {
    skip if running

    detail = say(if turn.status is :flowering { :cut_first } else { :others_may_take })
    if await dialog.confirm(
      say(:give_back_question(@name)),
      detail: detail,
      accept: say(:give_back),
      is_destructive: true,
    ) {
      await Server.turns.give_back(@decision.seen)
      toasts.show(say(:given_back), kind: :success)
    }
  }

  action withdraw() {
    skip if running

    if await dialog.confirm(
      say(:withdraw_question(@name)),
      accept: say(:withdraw),
      is_destructive: true,
    ) {
      await Server.requests.withdraw(@decision.seen)
    }
  }

  action decline() {
    skip if running

    if await dialog.confirm(
      say(:decline_question(@name)),
      detail: say(:decline_detail),
      accept: say(:decline),
      is_destructive: true,
    ) {
      await Server.requests.decline(@decision.seen)
    }
  }

  if not turn.actions.is_empty() {
    <div class="row end">
      if turn.actions.has(:move) {
        <a class="button small" href="/turns/{turn.crop.id}/dates">{say(:move)}</a>
      }
      if turn.actions.has(:lengthen) {
        <button class="small" on.click={@is_lengthening = true}>{say(:lengthen)}</button>
      }
      if turn.actions.has(:give_back) {
        <button class="small" on.click={give_back()}>{say(:give_back)}</button>
      }
      if turn.actions.has(:withdraw) {
        <button class="small" on.click={withdraw()}>{say(:withdraw)}</button>
      } else if turn.actions.has(:decline) {
        <button class="small" on.click={decline()}>{say(:decline)}</button>
      }
    </div>
  }
  if @is_lengthening {
    <LengthenForm turn={turn} seen={@decision.seen} on.close={@is_lengthening = false}/>
  }
}

pub view AskLink() {
  <a class="button primary" href="/turns/new"><Icon name={icons.plus}/>{say(:ask)}</a>
}

table Say                        | text: Literal? {
  ask                            | `Ask for a turn`
  move                           | `Change dates`
  lengthen                       | `Still flowering`
  give_back                      | `Give back`
  give_back_question(name: Text) | `Give back the turn for {name}?`
  others_may_take                | `Others can then have these days. If you change your mind, you'll have to ask again.`
  cut_first                      | `Cut any flowers first, since another variety may have these days from tomorrow.`
  given_back                     | `The turn has been given back.`
  withdraw                       | `Withdraw`
  withdraw_question(name: Text)  | `Withdraw the request for {name}?`
  decline                        | `Decline`
  decline_question(name: Text)   | `Decline the request for {name}?`
  decline_detail                 | `Its growers will see that, and the proposal will be worked out without it.`
}

Say is translated
