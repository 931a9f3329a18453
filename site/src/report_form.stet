// Makes a finished turn's report, or changes it.
import editing { Draft }
import messages
import widgets/toasts
import ../../src/reports { ReportDetails }
import ../../src/turns { Crop }
import ./dates
import ./forms { Field, FormButtons, FormDialog }

pub view ReportForm(crop: Crop, saved: ReportDetails?, on.close) {
  var draft = Draft.of(saved)

  <FormDialog title={say(:title(crop.variety))} on.close={on.close()}>
    <form
      edits={edit @draft}
      key={crop.id}
      on.submit={
        if saved is none {
          await Server.reports.add(crop.id, form)
        } else {
          await Server.reports.update(crop.id, form)
        }
        toasts.show(say(:saved), kind: :success)
        on.close()
      }
    >
      <fieldset>
        <legend>"{crop.garden}, {dates.span(crop.period)}"</legend>
        <label><input type="radio" value="seed" checked={edit @draft.outcome}/>{say(:seed)}</label>
        <label>
          <input type="radio" value="no_seed" checked={edit @draft.outcome}/>{say(:no_seed)}
        </label>
      </fieldset>
      if @draft.outcome.seed.is_on() {
        <Field
          label={say(:grams)}
          inputmode="numeric"
          value={edit @draft.outcome.seed.grams}
          required
        />
        <Field
          label={say(:day)}
          type="date"
          min="{crop.period.first}"
          value={edit @draft.outcome.seed.day}
          required
        />
      }
      <label>{say(:note)} <textarea value={edit @draft.note}></textarea></label>
      <FormButtons on.cancel={on.close()}/>
    </form>
  </FormDialog>
}

table Say           | text: Literal? {
  title(name: Text) | `Report on {name}`
  seed              | `Seed was saved`
  no_seed           | `No usable seed`
  grams             | `Grams`
  day               | `Harvest day`
  note              | `Note (optional)`
  saved             | `The report has been saved.`
}

Say is translated
