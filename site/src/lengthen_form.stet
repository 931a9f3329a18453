// Gives a turn that's still in flower a later last day.
import calls { Seen }
import locale
import messages
import widgets/toasts
import ../../src/lengthening
import ../../src/turns { ShownTurn, Terms }
import ./dates
import ./forms { Field, FormButtons, FormDialog }

pub view LengthenForm(turn: ShownTurn, seen: Seen<Terms>, on.close) {
  live crop = turn.crop
  live confirmed_last = turn.lengthened_from else @crop.period.last

  <FormDialog title={say(:title(@crop.variety))} on.close={on.close()}>
    <form
      on.submit={
        await Server.lengthening.lengthen(seen, form)
        toasts.show(say(:saved), kind: :success)
        on.close()
      }
    >
      <p>"{@crop.garden}, {dates.span(@crop.period)}"</p>
      <Field
        label={say(:last)}
        hint={say(:limit(locale.date(@confirmed_last, :month_and_day)))}
        name="last"
        type="date"
        value="{@crop.period.last}"
        required
      />
      <FormButtons on.cancel={on.close()}/>
    </form>
  </FormDialog>
}

table Say           | text: Literal? {
  title(name: Text) | `Lengthen the turn for {name}`
  last              | `New last day`
  limit(day: Text)  | `At most 21 days past {day}, the last day that was confirmed.`
  saved             | `The turn has been lengthened.`
}

Say is translated
