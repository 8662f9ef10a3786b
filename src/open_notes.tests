// A note that she has open on her check-in, and hasn't saved yet.
import test_tabs { BrowserTab, css }
import server/scenarios { TestClient, wait }
import ./coaching
import ./helpers {
  add_note, add_task, coached, entry_on, joined, mark_days, marks_by_day, nth_day, Scene,
  set_profile, share_days,
}
import ./journal
import ./main { play }
import ./task_list

with scenarios

// ## When the day changes

test "a note that she began before her day ended stays open, and saves to that day" with test_tabs {
  play(() => {
    maya = joined("maya")
    till = add_task(maya, "Till")
    set_profile(maya, day_ends_at: 4)
    wait(18h + 59m)
    tab = maya.open_tab("/check-in")
    tab.click("Till: Needed help")
    tab.click("Add a note: Till")
    tab.type(css("textarea"), "The scanner")
    wait(1m + 5s)
    expect tab.texts(css("hgroup > *")) == ["How did today go?", "Tuesday, March 2, 2027"]
    expect tab.value(css("textarea")) == "The scanner" and tab.is_focused(css("textarea"))
    tab.type("Note for Monday, Mar 1", "The scanner broke")
    tab.click("Save note")
    expect tab.is_visible("Your note for Monday, Mar 1 has been saved.")
    expect entry_on(maya, till, 0).note == "The scanner broke" and marks_by_day(maya).size == 1
    expect tab.count(css("textarea")) == 0
  })
}

type DayChange = clock | while_hidden | while_offline | her_hour | her_zone

fn change_the_day(maya: TestClient, tab: BrowserTab, how: DayChange) {
  match how {
    :clock => wait(2m)
    :while_hidden => {
      tab.hide()
      wait(48h)
      tab.show()
    }
    :while_offline => {
      tab.set_network(:offline)
      wait(2m)
      tab.set_network(:ok)
    }
    :her_hour => set_profile(maya, day_ends_at: 12)
    :her_zone => set_profile(maya, time_zone: "Pacific/Honolulu")
  }

  wait(10s)
}

test "however the day changes, each open note stays and saves to its own entry" with test_tabs {
  set_time_limit(5m)
  (how, is_put_away) = (each(DayChange.all), each(false, true))
  play(() => {
    maya = joined("maya")
    (till, bins) = (add_task(maya, "Till"), add_task(maya, "Bins"))
    wait(if how is :her_hour | :her_zone { 0s } else { 14h + 59m })
    for number in [till, bins] {
      mark_days(maya, number, [-1, 0])
      if is_put_away { maya.send(Server.task_list.set_active(number, false)) }
    }

    tab = maya.open_tab("/check-in")
    for index, name in ["Till", "Bins"] {
      tab.click("Add a note: {name}")
      tab.type(css(".cards > :nth-child({index + 1}) textarea"), "About {name}")
    }

    change_the_day(maya, tab, how)
    expect not tab.is_visible("Monday, March 1, 2027") and tab.count(css("textarea")) == 2
    for _ in 0..2 {
      tab.click(css(".cards > :nth-child(1 of :has(form)) button", text: "Save note"))
      wait(1s)
    }

    expect maya.send(Server.journal.rows()).map(it => it.note)
      == ["", "About Till", "", "About Bins"]
  })
}

test "an open note follows its entry, keeps its day when she opens another, and closes if she clears it"
    with test_tabs {
  play(() => {
    Scene { maya, .. } = coached()
    mark_days(maya, 1, [-1, 0])
    tab = maya.open_tab("/check-in")
    tab.click("Add a note: Till")
    tab.type("Note", "Loud")
    tab.click("The week before")
    share_days(maya, 1, [0])
    wait(4s)
    expect tab.value("Note for Monday, Mar 1") == "Loud"
    expect tab.has_text(css("form"), "This entry is shared")

    tab.click("Add a note: Till")
    expect tab.count(css("textarea")) == 2
    tab.click("Clear: Till")
    expect tab.count(css("textarea")) == 1
    tab.click("Save note")
    expect maya.send(Server.journal.rows()).map(it => (it.day, it.note)) == [(nth_day(0), "Loud")]
  })
}

// ## When she shares

const whole_note = "The scanner jammed. I cried in the stockroom."
const save_first = "Save or cancel your note first."

fn notes_read(coach: TestClient, id: Str) -> List<(Text, Text)> {
  coach.send(Server.coaching.shared_entries(id)).map(it => (it.task_name, it.note))
}

test "words that she has cut from an open note aren't shared" with test_tabs {
  play(() => {
    Scene { maya, dana, id } = coached()
    for number in [1, 2] { mark_days(maya, number, [0]) }
    add_note(maya, 1, 0, whole_note)
    tab = maya.open_tab("/check-in")
    tab.click("Edit note: Till")
    tab.type("Note", "The scanner jammed.")
    for button in ["Share: Till", "Share this day with dana"] {
      tab.click(button)
      expect notes_read(dana, id).is_empty()
      expect tab.is_visible(save_first) and tab.value("Note") == "The scanner jammed."
    }

    tab.click("Share: Bins")
    expect notes_read(dana, id) == [("Bins", "")] and not tab.is_visible(save_first)
    tab.click("Save note")
    tab.click("Share: Till")
    expect notes_read(dana, id) == [("Till", "The scanner jammed."), ("Bins", "")]
  })
}

table Job | title: Str | number: Int {
  till    | "Till"     | 1
  bins    | "Bins"     | 2
}

type NoteStep = cut(Job) | save | cancel | toggle_sharing(Job) | share_day | other_day
type NoteSteps = List<NoteStep> where 6 <= it.size <= 12

// `typed` is what's in its note's field, while that's open.
data Card { job: Job, offset: Int, saved: Text, typed: Text? = none, is_shared: Bool = false }

// Takes a step, if her screen has its button, and does to `cards` what NOTES.md says that it does.
fn take_step(tab: BrowserTab, edit cards: List<Card>, offset: Int, step: NoteStep) {
  is_open = cards.any(it => it.typed is not none)
  match step {
    :cut(job) if not is_open => {
      edit card = cards[position_of(cards, job, offset)]
      tab.click("Edit note: {job.title}")
      card.typed = card.saved.first_bytes(card.saved.size - 2)
      tab.type("Note", card.typed else "")
    }
    :save | :cancel if is_open => {
      tab.click(if step is :save { "Save note" } else { "Cancel" })
      for edit card in cards {
        if card.typed.take() is some(words) and step is :save { card.saved = words }
      }
    }
    :toggle_sharing(job) => {
      edit card = cards[position_of(cards, job, offset)]
      is_refused = not card.is_shared and card.typed is not none
      tab.click("{if card.is_shared { "Make private" } else { "Share" }}: {job.title}")
      expect tab.is_visible(save_first) == is_refused
      card.is_shared = not card.is_shared and not is_refused
    }
    :share_day if cards.any(it => it.offset == offset and not it.is_shared) => {
      is_refused = cards.any(it => it.offset == offset and it.typed is not none)
      tab.click("Share this day with dana")
      expect tab.is_visible(save_first) == is_refused
      for edit card in cards {
        if card.offset == offset and not is_refused { card.is_shared = true }
      }
    }
    :other_day => tab.click(if offset == 0 { "The week before" } else { "The week after" })
    else => {}
  }
}

fn position_of(cards: [Card], job: Job, offset: Int) -> Int {
  cards.find_where(it => it.job == job and it.offset == offset) else panic("she marked it")
}

test "whatever she does with her notes, Share sends just the words on her screen" (steps: NoteSteps)
    with test_tabs {
  set_time_limit(5m)
  play(() => {
    Scene { maya, dana, id } = coached()
    var cards = List<Card>(), offset = 0
    for job in Job.all {
      for day in [-1, 0] {
        mark_days(maya, job.number, [day])
        add_note(maya, job.number, day, "{job.title}-on-{nth_day(day)}-was-very-loud")
        cards.push(Card { job, offset: day, saved: entry_on(maya, job.number, day).note })
      }
    }

    tab = maya.open_tab("/check-in")
    for step in steps {
      before = copy cards
      take_step(tab, edit cards, offset, step)
      if step is :other_day { offset = -1 - offset }
      read = notes_read(dana, id).map(it => it.1)
      expect read == cards.filter(it => it.is_shared).map(it => it.saved)
      expect tab.count(css("textarea")) == cards.count(it => it.typed is not none)
      if cards.first_where(it => it.typed is not none) is some(open) {
        expect tab.value(css("textarea")) == open.typed
      }

      for words in read.filter(it => not before.any(was => was.is_shared and was.saved == it)) {
        expect step is :save or tab.texts(css(".note")).has(words)
      }
    }
  })
}
