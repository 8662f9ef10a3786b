// Where an employee lists her usual week, and the dates that are different.
import editing { Draft }
import icons { Icon }
import locale
import time { Date }
import widgets/toasts
import ../../share/schedules { DayShifts, max_shifts_a_day, UsualWeek }
import ../../src/shifts
import ./layout { BackLink, Field, Shell }
import ./shift_parts { DateAndHours, dates_from, weekdays }

view ShiftsScreen() at "/visits/shifts" in Shell {
  live own = await Server.shifts.mine()

  <title>"My shifts"</title>
  <BackLink href="/visits" label="Visits"/>
  <hgroup>
    <h1>"My shifts"</h1>
    <p>
      "Your job coach sees these, and plans visits within them. Your supervisor doesn't see them. Changing them never moves or cancels a visit."
    </p>
  </hgroup>
  <div class="with-aside">
    <WeekForm usual={@own.schedule.usual}/>
    <aside class="card stack">
      <h2>"Dates that are different"</h2>
      <DateForm today={@own.today}/>
      <ul class="list" id="set-dates">
        for set in dates_from(@own.schedule, @own.today) {
          <li>
            <DateAndHours set={set}/>
            <button
              class="small"
              aria-label="Undo: {locale.date(set.day, :full)}"
              on.click={await Server.shifts.undo_date(set.day)}
            >
              "Undo"
            </button>
          </li>
        }
      </ul>
    </aside>
  </div>
}

view WeekForm(usual: UsualWeek) {
  var draft = Draft.of(usual)

  <form
    class="card"
    edits={edit @draft}
    key="week"
    on.submit={
      await Server.shifts.set_week(form)
      toasts.show("Your usual week has been saved.")
    }
  >
    <h2>"My usual week"</h2>
    <p class="small-print">
      "Put each shift under the day that it starts. If the whole week is empty, a visit can be at any time, except on dates that you set."
    </p>
    for at, weekday in weekdays key at {
      <div class="weekday">
        <h3>{weekday}</h3>
        <ShiftFields rows={edit @draft[at]} day_name={weekday}/>
      </div>
    }
    <footer><button class="primary">"Save my usual week"</button></footer>
  </form>
}

view DateForm(today: Date) {
  var draft = Draft<DayShifts>.blank()

  <form
    edits={edit @draft}
    key="date"
    on.submit={
      await Server.shifts.set_date(form)
      form.reset()
    }
  >
    <p class="small-print">
      "Choose a date. Then make it a day off, or add the shifts you work instead."
    </p>
    <Field label="Date" name="day" type="date" min="{today}" required/>
    <ShiftFields rows={edit @draft} day_name="That date"/>
    <footer>
      <button>
        if @draft.size == 0 { "Make it a day off" } else { "Save these shifts" }
      </button>
    </footer>
  </form>
}

view ShiftFields(edit rows: Draft<DayShifts>, day_name: Str) {
  <div class="shifts">
    for at, _ in @rows key at {
      subject: Text = "{day_name}, shift {at + 1}"
      <div class="shift">
        <Field
          label="Starts"
          aria-label="Starts: {subject}"
          type="time"
          value={edit @rows[at].starts}
          required
        />
        <Field
          label="Ends"
          aria-label="Ends: {subject}"
          type="time"
          value={edit @rows[at].ends}
          required
        />
        <button
          type="button"
          class="ghost small"
          aria-label="Remove: {subject}"
          on.click={_ = @rows.remove(at)}
        >
          "Remove"
        </button>
      </div>
    }
    if @rows.size < max_shifts_a_day {
      <button
        type="button"
        class="small"
        aria-label="Add a shift: {day_name}"
        on.click={_ = @rows.add()}
      >
        <Icon name={icons.plus}/>
        "Add a shift"
      </button>
    }
  </div>
}
