import test_tabs { becomes_true, css }
import server/scenarios
import ./helpers {
  add_note, add_task, answer_offer, dismiss, five_days, joined, mark_days, send_invitation,
  supervisor_of,
}
import ./main { play }
import ./task_list

with scenarios

test "a supervisor sees each current task's support, and nothing of the entries" with test_tabs {
  play(() => {
    (maya, leo, sam) = (joined("maya"), joined("leo"), joined("sam", :supervisor))
    (till, _, mail) =
      (add_task(maya, "Till"), add_task(maya, "Bins", :reminders), add_task(maya, "Mail"))
    maya.send(Server.task_list.set_active(mail, false))
    mark_days(maya, till, five_days)
    add_note(maya, till, 0, "A secret")
    _ = add_task(leo, "Carts")
    send_invitation(maya, :supervisor, "sam")

    tab = sam.open_tab("/")
    expect tab.count(css(".agreed")) == 0
    tab.click("Accept maya's invitation")
    expect tab.texts(css(".agreed h3")) == ["Till", "Bins"]
    expect tab.texts(css(".support-level")) == ["Coach alongside", "Reminders only"]

    answer_offer(maya, true)
    expect becomes_true(5s, () => {
      tab.texts(css(".support-level")) == ["Coach nearby", "Reminders only"]
    })

    received = tab.received_text()
    for word in ["A secret", `"mark":"fine_alone"`, "Mail", "Carts"] {
      expect not received.contains(word)
    }
  })
}

test "a supervisor who is removed or leaves sees nothing more" with test_tabs {
  play(() => {
    maya = joined("maya")
    (_, sam) = (add_task(maya, "Till"), supervisor_of(maya))
    tab = sam.open_tab("/")
    expect tab.is_visible("Till")
    if each(true, false) {
      dismiss(maya, :supervisor)
    } else {
      tab.click("Leave maya's team")
      tab.click("Leave")
    }

    expect becomes_true(5s, () => tab.count(css(".empty")) == 1 and not tab.is_visible("Till"))
    expect sam.send(Server.agreed.for_my_teams()).is_empty()
  })
}
