import test_tabs { css }
import server/scenarios { TestClient }
import ./account { joined }
import ./check_in { add_note, entry_on, mark_days }
import ./coaching { coached, Scene }
import ./main { play }
import ./task_list { add_task }
import ./team { add_to_team, dismiss }

with scenarios

pub fn sharing_of(employee: TestClient, number: Int, offsets: [Int]) -> Seen<Sharing> {
  coach = employee.send(Server.sharing.my_coach()) else panic("she has no coach")
  Seen.of(Sharing { coach, entries: offsets.map(offset => entry_on(employee, number, offset)) })
}

pub fn share_days(employee: TestClient, number: Int, offsets: [Int]) {
  employee.send(Server.sharing.share(sharing_of(employee, number, offsets)))
}

test "an entry is private until she shares it, singly or with the rest of the day" with test_tabs {
  play(() => {
    maya = joined("maya")
    for name in ["Till", "Bins", "Mail"] { mark_days(maya, add_task(maya, name), [-1, 0]) }
    tab = maya.open_tab("/check-in")
    expect not tab.is_visible("Share: Till")
    _ = add_to_team(maya, :coach, "dana", joined("dana", :coach))
    tab.reload()
    tab.click("Till: Needed help")
    tab.click("Share: Till")
    expect tab.texts(css(".who")) == ["Shared with dana", "Only you", "Only you"]
    tab.click("Share this day with dana")
    tab.click("Make private: Bins")
    expect tab.texts(css(".who")) == ["Shared with dana", "Only you", "Shared with dana"]
    expect not entry_on(maya, 1, -1).is_shared

    tab.click("Clear: Mail")
    tab.click("Mail: Needed help")
    expect tab.texts(css(".who")) == ["Shared with dana", "Only you", "Only you"]
  })
}

test "a screen that's out of date can't share a note or with a coach that it hasn't shown" {
  play(() => {
    maya = joined("maya")
    till = add_task(maya, "Till")
    mark_days(maya, till, [0])
    _ = add_to_team(maya, :coach, "dana", joined("dana", :coach))
    stale = Server.sharing.share(sharing_of(maya, till, [0]))
    if each(true, false) {
      add_note(maya, till, 0, "From my phone")
    } else {
      dismiss(maya, :coach)
      expect maya.send(stale) fails e and e.message.contains("no job coach")
      _ = add_to_team(maya, :coach, "noor", joined("noor", :coach))
    }

    expect maya.send(stale) fails e and e.code == "changed_elsewhere"
    expect not entry_on(maya, till, 0).is_shared
  })
}

// ## While a note is open

const whole_note = "The scanner jammed. I cried in the stockroom."
const save_first = "Save or cancel your note first."

fn notes_read(coach: TestClient, id: Str) -> List<(Text, Text)> {
  coach.send(Server.coaching.shared_entries(id)).map(it => (it.task_name, it.note))
}

test "words that she has cut from an open note aren't shared" with test_tabs {
  play(() => {
    Scene { maya, dana, id } = coached()
    for number in [1, 2] { mark_days(maya, number, [0]) }
    add_note(maya, 1, 0, whole_note)
    tab = maya.open_tab("/check-in")
    tab.click("Edit note: Till")
    tab.type("Note", "The scanner jammed.")
    for button in ["Share: Till", "Share this day with dana"] {
      tab.click(button)
      expect notes_read(dana, id).is_empty()
      expect tab.is_visible(save_first) and tab.value("Note") == "The scanner jammed."
    }

    tab.click("Share: Bins")
    expect notes_read(dana, id) == [("Bins", "")] and not tab.is_visible(save_first)
    tab.click("Save note")
    tab.click("Share: Till")
    expect notes_read(dana, id) == [("Till", "The scanner jammed."), ("Bins", "")]
  })
}
