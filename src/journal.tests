import test_tabs { css }
import server/scenarios
import ./coaching
import ./helpers { add_note, coached, dismiss, joined, mark_and_share, mark_days, Scene }
import ./main { play }
import ./task_list

with scenarios

test "her history lists every entry, newest first, and changes who sees it" with test_tabs {
  play(() => {
    Scene { maya, dana, id } = coached()
    mark_days(maya, 1, [-30, 0])
    mark_and_share(maya, 2, [-3], :needed_help)
    add_note(maya, 2, -3, "Too loud")
    maya.send(Server.task_list.set_active(2, false))
    tab = maya.open_tab("/history")
    expect tab.has_text(css("hgroup"), "You have 3 entries, and have shared 1.")
    expect tab.texts(css("tbody tr")) == [
      "Mar 1, 2027 Till Fine alone Only you Share with dana",
      "Feb 26, 2027 Bins Needed help Too loud Shared with dana Make private",
      "Jan 30, 2027 Till Fine alone Only you Share with dana",
    ]

    tab.click("Make private: Bins on Feb 26, 2027")
    tab.click("Share: Till on Jan 30, 2027")
    expect dana.send(Server.coaching.shared_entries(id)).map(it => "{it.day}") == ["2027-01-30"]
    dismiss(maya, :coach)
    tab.reload()
    expect tab.has_text(css("hgroup"), "have shared 0.")
    tab.click("Feb 26, 2027")
    expect tab.is_visible("Too loud")
  })
}

test "an empty history says what it's for" with test_tabs {
  play(() => {
    expect joined("maya").open_tab("/history").is_visible("Your entries will be listed here.")
  })
}

test "she can narrow her history to what's shared, or to one mark" with test_tabs {
  play(() => {
    Scene { maya, .. } = coached()
    mark_days(maya, 1, [0], :needed_help)
    mark_and_share(maya, 2, [0], :fine_alone)
    tab = maya.open_tab("/history")
    (column, choice, task_name) =
      each(("Who can see it", "Shared", "Bins"), ("How it went", "Needed help", "Till"))
    tab.click(css("button:not(th *)", text: column))
    tab.click(css("label", showing: choice))
    expect tab.count(css("tbody tr")) == 1 and tab.has_text(css("tbody"), task_name)
  })
}
