import test_tabs { BrowserTab, css }
import server/scenarios { TestClient }
import ./coaching
import ./helpers {
  add_note, add_task, add_to_team, coached, dismiss, entry_on, joined, mark_days, nth_day, Scene,
  sharing_of,
}
import ./main { play }

with scenarios

test "an entry is private until she shares it, singly or with the rest of the day" with test_tabs {
  play(() => {
    maya = joined("maya")
    for name in ["Till", "Bins", "Mail"] { mark_days(maya, add_task(maya, name), [-1, 0]) }
    tab = maya.open_tab("/check-in")
    expect not tab.is_visible("Share: Till")
    _ = add_to_team(maya, :coach, "dana", joined("dana", :coach))
    tab.reload()
    tab.click("Till: Needed help")
    tab.click("Share: Till")
    expect tab.texts(css(".who")) == ["Shared with dana", "Only you", "Only you"]
    tab.click("Share this day with dana")
    tab.click("Make private: Bins")
    expect tab.texts(css(".who")) == ["Shared with dana", "Only you", "Shared with dana"]
    expect not entry_on(maya, 1, -1).is_shared

    tab.click("Clear: Mail")
    tab.click("Mail: Needed help")
    expect tab.texts(css(".who")) == ["Shared with dana", "Only you", "Only you"]
  })
}

test "a screen that's out of date can't share a note or with a coach that it hasn't shown" {
  play(() => {
    maya = joined("maya")
    till = add_task(maya, "Till")
    mark_days(maya, till, [0])
    _ = add_to_team(maya, :coach, "dana", joined("dana", :coach))
    stale = Server.sharing.share(sharing_of(maya, till, [0]))
    if each(true, false) {
      add_note(maya, till, 0, "From my phone")
    } else {
      dismiss(maya, :coach)
      expect maya.send(stale) fails e and e.message.contains("no job coach")
      _ = add_to_team(maya, :coach, "noor", joined("noor", :coach))
    }

    expect maya.send(stale) fails e and e.code == "changed_elsewhere"
    expect not entry_on(maya, till, 0).is_shared
  })
}

// ## While a note is open

const whole_note = "The scanner jammed. I cried in the stockroom."
const save_first = "Save or cancel your note first."

fn notes_read(coach: TestClient, id: Str) -> List<(Text, Text)> {
  coach.send(Server.coaching.shared_entries(id)).map(it => (it.task_name, it.note))
}

test "words that she has cut from an open note aren't shared" with test_tabs {
  play(() => {
    Scene { maya, dana, id } = coached()
    for number in [1, 2] { mark_days(maya, number, [0]) }
    add_note(maya, 1, 0, whole_note)
    tab = maya.open_tab("/check-in")
    tab.click("Edit note: Till")
    tab.type("Note", "The scanner jammed.")
    for button in ["Share: Till", "Share this day with dana"] {
      tab.click(button)
      expect notes_read(dana, id).is_empty()
      expect tab.is_visible(save_first) and tab.value("Note") == "The scanner jammed."
    }

    tab.click("Share: Bins")
    expect notes_read(dana, id) == [("Bins", "")] and not tab.is_visible(save_first)
    tab.click("Save note")
    tab.click("Share: Till")
    expect notes_read(dana, id) == [("Till", "The scanner jammed."), ("Bins", "")]
  })
}

table Job | title: Str | number: Int {
  till    | "Till"     | 1
  bins    | "Bins"     | 2
}

type NoteStep = cut(Job) | save | cancel | toggle_sharing(Job) | share_day | other_day
type NoteSteps = List<NoteStep> where 6 <= it.size <= 12

// `typed` is what's in its note's field, while that's open.
data Card { job: Job, offset: Int, saved: Text, typed: Text? = none, is_shared: Bool = false }

// Takes a step, if her screen has its button, and does to `cards` what NOTES.md says that it does.
fn take_step(tab: BrowserTab, edit cards: List<Card>, offset: Int, step: NoteStep) {
  is_open = cards.any(it => it.typed is not none)
  match step {
    :cut(job) if not is_open => {
      edit card = cards[position_of(cards, job, offset)]
      tab.click("Edit note: {job.title}")
      card.typed = card.saved.first_bytes(card.saved.size - 2)
      tab.type("Note", card.typed else "")
    }
    :save | :cancel if is_open => {
      tab.click(if step is :save { "Save note" } else { "Cancel" })
      for edit card in cards {
        if card.typed.take() is some(words) and step is :save { card.saved = words }
      }
    }
    :toggle_sharing(job) => {
      edit card = cards[position_of(cards, job, offset)]
      is_refused = not card.is_shared and card.typed is not none
      tab.click("{if card.is_shared { "Make private" } else { "Share" }}: {job.title}")
      expect tab.is_visible(save_first) == is_refused
      card.is_shared = not card.is_shared and not is_refused
    }
    :share_day if cards.any(it => it.offset == offset and not it.is_shared) => {
      is_refused = cards.any(it => it.offset == offset and it.typed is not none)
      tab.click("Share this day with dana")
      expect tab.is_visible(save_first) == is_refused
      for edit card in cards {
        if card.offset == offset and not is_refused { card.is_shared = true }
      }
    }
    :other_day => tab.click(if offset == 0 { "The week before" } else { "The week after" })
    else => {}
  }
}

fn position_of(cards: [Card], job: Job, offset: Int) -> Int {
  cards.find_where(it => it.job == job and it.offset == offset) else panic("she marked it")
}

test "whatever she does with her notes, Share sends just the words on her screen" (steps: NoteSteps)
    with test_tabs {
  set_time_limit(5m)
  play(() => {
    Scene { maya, dana, id } = coached()
    var cards = List<Card>(), offset = 0
    for job in Job.all {
      for day in [-1, 0] {
        mark_days(maya, job.number, [day])
        add_note(maya, job.number, day, "{job.title}-on-{nth_day(day)}-was-very-loud")
        cards.push(Card { job, offset: day, saved: entry_on(maya, job.number, day).note })
      }
    }

    tab = maya.open_tab("/check-in")
    for step in steps {
      before = copy cards
      take_step(tab, edit cards, offset, step)
      if step is :other_day { offset = -1 - offset }
      read = notes_read(dana, id).map(it => it.1)
      expect read == cards.filter(it => it.is_shared).map(it => it.saved)
      expect tab.count(css("textarea")) == cards.count(it => it.typed is not none)
      if cards.first_where(it => it.typed is not none) is some(open) {
        expect tab.value(css("textarea")) == open.typed
      }

      for words in read.filter(it => not before.any(was => was.is_shared and was.saved == it)) {
        expect step is :save or tab.texts(css(".note")).has(words)
      }
    }
  })
}
