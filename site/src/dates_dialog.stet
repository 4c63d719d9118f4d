import time
import ./bundles { Dates, SpareDays }
import ./desk
import ./entries { Mistake, optional_day, shown_date }
import ./modal { DateField, FormDialog }

// Dates that can't be met are saved all the same, and the verdict then says what's in their way.
pub view DatesDialog(dates: Dates) {
  var chosen_day = shown_date(dates.chosen_day)
  var deadline = shown_date(dates.deadline)
  var spare_days: SpareDays? = dates.spare_days
  var mistake = ""

  fn save() {
    entered = read_dates(@chosen_day, @deadline, @spare_days) catch refusal {
      @mistake = refusal.text
      return
    }

    desk.change_client(client => client.bundle.dates = entered)
    modal.close()
  }

  <FormDialog title="When to submit" mistake={@mistake} on.save={save()}>
    <DateField
      label="Submission date"
      hint="Leave this empty to submit as soon as every paper can be valid."
      date={edit @chosen_day}
    />
    <DateField label="Deadline" hint="Leave this empty if there isn’t one." date={edit @deadline}/>
    <label>
      "Days to spare"
      <input aria-label="Days to spare" inputmode="numeric" value={edit @spare_days}/>
      <small>
        "Where they can be, new papers are timed to stay valid this long after the submission date, in case another is late."
      </small>
    </label>
  </FormDialog>
}

fn read_dates(chosen_day: time.Date?, deadline: time.Date?, spare_days: SpareDays?) -> Dates {
  Dates {
    chosen_day: optional_day(chosen_day),
    deadline: optional_day(deadline),
    spare_days: spare_days else fail Mistake { text: "Enter the days to spare, which can be 0." },
  }
}
