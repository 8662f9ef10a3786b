import tasks
import test_tabs { becomes_true, css, wait }
import server/scenarios
import ../share/roles { Role }
import ./helpers {
  add_task, add_to_team, dismiss, joined, place_of, send_invitation, supervisor_of,
}
import ./main { play }

with scenarios

test "an invitation waits for whoever joins with that address, however it's capitalized" {
  play(() => {
    maya = joined("maya")
    send_invitation(maya, :coach, "DANA")
    dana = joined("Dana", :coach)
    [invitation] = dana.send(Server.team.invitations()) else panic("there should be one")
    expect invitation.name == "maya" and invitation.seat == :coach
    dana.send(Server.team.respond(invitation.employee_id, :coach, true))
    expect place_of(maya, :coach).occupant == :joined("Dana", "dana@example.com")
    expect dana.send(Server.team.invitations()).is_empty()
  })
}

test "she can invite any address that someone can join with" {
  play(() => {
    (maya, name) = (joined("maya"), each("zoë", "care/dana", "o'neil+work"))
    coach = joined(name, :coach)
    _ = add_to_team(maya, :coach, name, coach)
    expect place_of(maya, :coach).occupant == :joined(name, "{name}@example.com")
  })
}

test "she can't invite something that isn't an address" {
  play(() => {
    maya = joined("maya")
    for typed in [
      "",
      "dana",
      "dana@example",
      "da na@example.com",
      "d".repeat(9_000) + "@example.com",
    ] {
      expect maya.send(Server.team.invite(:coach, typed)) fails e and e.field == "email"
    }
  })
}

test "inviting an address doesn't tell her whether it has an account" {
  play(() => {
    maya = joined("maya")
    if each(true, false) { _ = joined("dana", each(Role.coach, Role.supervisor)) }
    send_invitation(maya, :coach, "dana")
    expect place_of(maya, :coach).occupant == :invited("dana@example.com")
  })
}

test "only the person who was invited can take a seat, and only that seat" {
  play(() => {
    (maya, dana, mal) = (joined("maya"), joined("dana", :coach), joined("mal", :coach))
    send_invitation(maya, :coach, "dana")
    id = copy dana.send(Server.team.invitations())[0].employee_id
    expect mal.send(Server.team.invitations()).is_empty()
    expect mal.send(Server.team.respond(id, :coach, each(true, false))) fails e
      and e.kind is :not_found
    expect mal.send(Server.team.leave(id)) fails e and e.kind is :not_found
    expect dana.send(Server.team.respond(id, :supervisor, true)) fails e and e.kind is :not_found
  })
}

test "a supervisor who is invited as a coach by mistake can only decline" {
  play(() => {
    (maya, sam) = (joined("maya"), joined("sam", :supervisor))
    expect add_to_team(maya, :coach, "sam", sam) fails e and e.message.contains("for a job coach")
    id = copy sam.send(Server.team.invitations())[0].employee_id
    sam.send(Server.team.respond(id, :coach, false))
    expect place_of(maya, :coach).occupant == :nobody
  })
}

test "she can't invite herself, a second supervisor, or her supervisor as her coach" {
  play(() => {
    maya = joined("maya")
    if each(true, false) {
      send_invitation(maya, :supervisor, "sam")
    } else {
      _ = supervisor_of(maya)
    }

    expect send_invitation(maya, :coach, "maya") fails e and e.message.contains("your own")
    expect send_invitation(maya, :supervisor, "jo") fails e and e.message.contains("already")
    expect send_invitation(maya, :coach, "Sam") fails e and e.message.contains("can't be both")
  })
}

test "her coach and her supervisor can't invite anyone" {
  play(() => {
    sam = joined("sam", each(Role.coach, Role.supervisor))
    expect send_invitation(sam, :coach, "mal") fails e and e.kind is :forbidden
  })
}

test "either side can end it, and coming back takes a new invitation" {
  play(() => {
    (maya, dana) = (joined("maya"), joined("dana", :coach))
    id = add_to_team(maya, :coach, "dana", dana)
    if each(true, false) { dismiss(maya, :coach) } else { dana.send(Server.team.leave(id)) }
    expect place_of(maya, :coach).occupant == :nobody
    expect dana.send(Server.team.respond(id, :coach, true)) fails e and e.kind is :not_found
  })
}

test "if she withdraws an invitation as it's accepted, just one of them succeeds" {
  play(() => {
    simulate(only: [], () => {
      (maya, dana) = (joined("maya"), joined("dana", :coach))
      send_invitation(maya, :coach, "dana")
      id = copy dana.send(Server.team.invitations())[0].employee_id
      seen = Seen.of(place_of(maya, :coach))
      replies = tasks.map_index(2, i => if i == 0 {
        maya.post_call(Server.team.remove(seen))
      } else {
        dana.post_call(Server.team.respond(id, :coach, true))
      })

      expect replies.count(reply => reply.status() == 200) == 1
      expect (place_of(maya, :coach).occupant == :nobody) == (replies[0].status() == 200)
    })
  })
}

// ## Through the page

test "she invites her supervisor, sees just what they see, and removes them" with test_tabs {
  play(() => {
    (maya, sam) = (joined("maya"), joined("sam", :supervisor))
    _ = add_task(maya, "Till", :nearby)
    (hers, theirs) = (maya.open_tab("/team"), sam.open_tab("/"))
    hers.type("Your supervisor's email", "maya@example.com")
    hers.click("Invite my supervisor")
    expect hers.is_visible("That is your own address.")
    hers.type("Your supervisor's email", "sam@example.com")
    hers.click("Invite my supervisor")
    hers.click("Copy the message for sam@example.com")
    expect hers.copied()?.contains("sign in as sam@example.com") == true

    wait(3s)
    theirs.click("Accept maya's invitation")
    expect hers.texts(css(".agreed li")) == theirs.texts(css(".agreed li"))
    expect hers.texts(css(".agreed .support-level")) == ["Coach nearby"]
    wait(3s)
    hers.click("Remove sam")
    hers.click("Remove")
    expect hers.is_visible("Invite my supervisor")
    expect becomes_true(5s, () => not theirs.is_visible("Till"))
  })
}

test "she withdraws an invitation that went to the wrong address" with test_tabs {
  play(() => {
    maya = joined("maya")
    send_invitation(maya, :coach, "dnaa")
    maya.open_tab("/team").click("Withdraw the invitation to dnaa@example.com")
    expect joined("dnaa", :coach).send(Server.team.invitations()).is_empty()
  })
}
