import test_tabs { css }
import server/scenarios { wait }
import ./helpers {
  add_note, add_task, add_to_team, coached, dismiss, entry_on, joined, mark_and_share, mark_days,
  Scene, sharing_of,
}
import ./main { play }

with scenarios

test "an entry is private until she shares it, singly or with the rest of the day" with test_tabs {
  play(() => {
    maya = joined("maya")
    for name in ["Till", "Bins", "Mail"] { mark_days(maya, add_task(maya, name), [-1, 0]) }
    tab = maya.open_tab("/check-in")
    expect not tab.is_visible("Share: Till")
    _ = add_to_team(maya, :coach, "dana", joined("dana", :coach))
    tab.reload()
    tab.click("Till: Needed help")
    tab.click("Share: Till")
    expect tab.texts(css(".who")) == ["Shared with dana", "Only you", "Only you"]
    tab.click("Share this day with dana")
    tab.click("Make private: Bins")
    expect tab.texts(css(".who")) == ["Shared with dana", "Only you", "Shared with dana"]
    expect not entry_on(maya, 1, -1).is_shared

    tab.click("Clear: Mail")
    tab.click("Mail: Needed help")
    expect tab.texts(css(".who")) == ["Shared with dana", "Only you", "Only you"]
  })
}

test "an open card follows her coach's going and coming back" with test_tabs {
  play(() => {
    Scene { maya, dana, .. } = coached(["Till"])
    mark_and_share(maya, 1, [0], :needed_help)
    (tab, parts) = (maya.open_tab("/check-in"), css(".cards .who, .sharing button"))
    expect tab.texts(parts) == ["Shared with dana", "Make private"]
    dismiss(maya, :coach)
    wait(4s)
    expect tab.texts(parts) == ["Only you"]
    _ = add_to_team(maya, :coach, "dana", dana)
    wait(4s)
    expect tab.texts(parts) == ["Only you", "Share with dana"]
  })
}

test "a screen that's out of date can't share a note or with a coach that it hasn't shown" {
  play(() => {
    maya = joined("maya")
    till = add_task(maya, "Till")
    mark_days(maya, till, [0])
    _ = add_to_team(maya, :coach, "dana", joined("dana", :coach))
    stale = Server.sharing.share(sharing_of(maya, till, [0]))
    if each(true, false) {
      add_note(maya, till, 0, "From my phone")
    } else {
      dismiss(maya, :coach)
      expect maya.send(stale) fails e and e.message.contains("no job coach")
      _ = add_to_team(maya, :coach, "noor", joined("noor", :coach))
    }

    expect maya.send(stale) fails e and e.code == "changed_elsewhere"
    expect not entry_on(maya, till, 0).is_shared
  })
}
