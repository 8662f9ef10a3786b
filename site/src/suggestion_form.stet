// What she can add once she has asked for another time.
import calls
import time { Date }
import ../../share/visit_stages { Stage }
import ../../src/shifts
import ../../src/suggestions
import ../../src/visits { Booking }
import ./layout { Field }
import ./shift_parts { ShiftsOnDay }

pub view SuggestionForm(booking: Booking, stage: Stage, on.close) {
  live decision = calls.deciding_on(booking)
  live own = Server.shifts.mine()
  live slot = booking.suggestion?.slot
  var day = booking.suggestion?.slot?.day

  <form
    key={booking.number}
    data-never-store=""
    on.submit={
      await Server.suggestions.make(@decision.seen, form)
      await on.close()
    }
  >
    <p class="small-print">
      if stage is :to_be_moved {
        "If you take out the day and the start, this visit will be over."
      } else {
        "If you like, suggest a day and a start, add a few words, or both."
      }
    </p>
    <Field
      label="Day"
      name="day"
      type="date"
      value={@slot.map(it => "{it.day}") else ""}
      on.input={@day = Date.parse(value)}
    />
    if @own is some(hers) and @day is not none {
      <ShiftsOnDay schedule={hers.schedule} day={@day}/>
    }
    <Field
      label="Starts at"
      name="starts"
      type="time"
      value={@slot.map(it => "{it.starts}") else ""}
    />
    <label>
      "A few words" <textarea name="words" value={booking.suggestion?.words else ""}></textarea>
    </label>
    <footer>
      <button class="primary">"Send to my job coach"</button>
      <button type="button" on.click={on.close()}>"Not now"</button>
    </footer>
  </form>
}
