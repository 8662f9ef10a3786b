import test_tabs { css }
import server/scenarios
import ./helpers {
  add_note, add_task, add_to_team, dismiss, entry_on, joined, mark_days, sharing_of,
}
import ./main { play }

with scenarios

test "an entry is private until she shares it, singly or with the rest of the day" with test_tabs {
  play(() => {
    maya = joined("maya")
    for name in ["Till", "Bins", "Mail"] { mark_days(maya, add_task(maya, name), [-1, 0]) }
    tab = maya.open_tab("/check-in")
    expect not tab.is_visible("Share: Till")
    _ = add_to_team(maya, :coach, "dana", joined("dana", :coach))
    tab.reload()
    tab.click("Till: Needed help")
    tab.click("Share: Till")
    expect tab.texts(css(".who")) == ["Shared with dana", "Only you", "Only you"]
    tab.click("Share this day with dana")
    tab.click("Make private: Bins")
    expect tab.texts(css(".who")) == ["Shared with dana", "Only you", "Shared with dana"]
    expect not entry_on(maya, 1, -1).is_shared

    tab.click("Clear: Mail")
    tab.click("Mail: Needed help")
    expect tab.texts(css(".who")) == ["Shared with dana", "Only you", "Only you"]
  })
}

test "a screen that's out of date can't share a note or with a coach that it hasn't shown" {
  play(() => {
    maya = joined("maya")
    till = add_task(maya, "Till")
    mark_days(maya, till, [0])
    _ = add_to_team(maya, :coach, "dana", joined("dana", :coach))
    stale = Server.sharing.share(sharing_of(maya, till, [0]))
    if each(true, false) {
      add_note(maya, till, 0, "From my phone")
    } else {
      dismiss(maya, :coach)
      expect maya.send(stale) fails e and e.message.contains("no job coach")
      _ = add_to_team(maya, :coach, "noor", joined("noor", :coach))
    }

    expect maya.send(stale) fails e and e.code == "changed_elsewhere"
    expect not entry_on(maya, till, 0).is_shared
  })
}
