import calls { Edit }
import editing { Draft }
import form_state
import time
import ./bundles { Dates, SpareDays }
import ./desk
import ./entries { Mistake, optional_day, shown_date }
import ./modal { DateField, FormDialog, FormFooter }

data DatesForm { chosen_day: time.Date?, deadline: time.Date?, spare_days: SpareDays? }

fn DatesForm.new(dates: Dates) -> DatesForm {
  DatesForm {
    chosen_day: shown_date(dates.chosen_day),
    deadline: shown_date(dates.deadline),
    spare_days: dates.spare_days,
  }
}

fn DatesForm.dates(self) -> Dates {
  Dates {
    chosen_day: optional_day(@chosen_day),
    deadline: optional_day(@deadline),
    spare_days: @spare_days else fail Mistake { text: "Enter the days to spare, which can be 0." },
  }
}

// Dates that can't be met are saved all the same, and the verdict then says what's in their way.
pub view DatesDialog(dates: Dates) {
  var draft = Draft.of(DatesForm(dates))
  var mistake = ""

  fn save(change: Edit<DatesForm>) {
    entered = form_state.typed(change).dates() catch refusal {
      @mistake = refusal.text
      return
    }

    desk.change_client(client => client.bundle.dates = entered)
    modal.close()
  }

  title = "When to submit"

  <FormDialog title={title}>
    <form id={modal.form_id} edits={edit @draft} key="dates" on.submit={save(form)}>
      <h2>{title}</h2>
      <DateField
        label="Submission date"
        hint="Leave this empty to submit as soon as every paper can be valid."
        date={edit @draft.chosen_day}
      />
      <DateField
        label="Deadline"
        hint="Leave this empty if there isn’t one."
        date={edit @draft.deadline}
      />
      <label>
        "Days to spare"
        <input aria-label="Days to spare" inputmode="numeric" value={edit @draft.spare_days}/>
        <small>
          "Where they can be, new papers are timed to stay valid this long after the submission date, or until the deadline, in case another is late."
        </small>
      </label>
      <FormFooter mistake={@mistake}/>
    </form>
  </FormDialog>
}
