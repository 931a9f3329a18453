// Gives a turn that's still in flower a later last day.
import calls { CallError, Seen }
import locale
import messages
import time { Date }
import widgets/toasts
import ../../src/lengthening
import ../../src/turns { ShownTurn, Terms }
import ./dates
import ./forms { Field, FormButtons, FormDialog }

pub view LengthenForm(turn: ShownTurn, seen: Seen<Terms>, on.close) {
  live crop = turn.crop
  live confirmed_last = turn.lengthened_from else @crop.period.last

  <FormDialog title={say(:title(@crop.variety))} on.close={on.close()}>
    <form
      on.submit={
        await Server.lengthening.lengthen(seen, form) catch refusal { fail with_local_day(refusal) }
        toasts.show(say(:saved), kind: :success)
        on.close()
      }
    >
      <p>"{@crop.garden}, {dates.span(@crop.period)}"</p>
      <Field
        label={say(:last)}
        hint={say(:limit(locale.date(@confirmed_last, :month_and_day)))}
        name="last"
        type="date"
        value="{@crop.period.last}"
        required
      />
      <FormButtons on.cancel={on.close()}/>
    </form>
  </FormDialog>
}

// The server doesn't know the reader's language, so it writes a day as "2027-05-06". The message
// has been translated by now, and its day comes before any name.
fn with_local_day(refusal: CallError) -> CallError {
  day = refusal.message.words().list().filter_map(Date.parse).first() else return refusal
  (before, after) = refusal.message.cut_text("{day}")
  CallError { ..refusal, message: "{before}{locale.date(day, :month_and_day)}{after else ""}" }
}

table Say           | text: Literal? {
  title(name: Text) | `Lengthen the turn for {name}`
  last              | `New last day`
  limit(day: Text)  | `At most 21 days past {day}, the last day that was confirmed.`
  saved             | `The turn has been lengthened.`
}

Say is translated
