import test_tabs { css, open_blank_tab, open_tab }
import server/scenarios { Reply, anonymous, checkpoint, start }
import ./helpers { joined, mailed_code, post_join, sign_in_by_form, signed_in, supervisor_of }
import ./main { play }
import ./reset
import ./team

test "signing in takes the right password, which its owner can change" with scenarios, test_tabs {
  play(() => {
    (_, tab) = (joined("ann"), open_tab("/"))
    sign_in_by_form(tab, "ann", "a-wrong-one")
    expect tab.is_visible("Those details don't match an account.")
    sign_in_by_form(tab, "ann", "a-password")
    tab.visit("/account")
    tab.type("Current password", "a-password")
    tab.type("New password", "another-password")
    tab.click("Change password")
    expect tab.is_visible("Your password has been changed.")
  })
}

test "nobody joins without the code that was mailed to their address" with scenarios {
  play(() => {
    since = checkpoint()
    ann = Profile { name: "ann", role: :employee, time_zone: "UTC" }
    _ = post_join(ann, none)
    code = mailed_code("ann", since)
    expect post_join(Profile { ..ann, name: "bo" }, code).contains("That code is wrong")
    expect anonymous().send(Server.account.sign_in("bo@example.com", "a-password")) fails _
  })
}

test "someone joins in the role that they choose, and in their device's time zone"
    with scenarios, test_tabs {
  play(() => {
    (tab, since) = (open_blank_tab(), checkpoint())
    tab.set_time_zone("Pacific/Auckland")
    tab.visit("/")
    tab.click("Create an account")
    tab.click(css("input[value=coach]"))
    tab.type("Email", "dana@example.com")
    tab.type("Name", "Dana")
    tab.type("Password", "a-password")
    tab.click("Join")
    tab.type("Code", mailed_code("dana", since))
    tab.click("Join")
    expect tab.is_visible("Sign out")

    expect signed_in("dana").send(Server.account.profile())
      == Profile { name: "Dana", role: :coach, time_zone: "Pacific/Auckland" }
  })
}

test "someone corrects their name, their role and their time zone" with scenarios, test_tabs {
  play(() => {
    dana = joined("dana", time_zone: "Asia/Tokyo")
    tab = dana.open_tab("/account")
    tab.type("Name", "Dana Ruiz")
    tab.click(css("input[value=coach]"))
    tab.click("Use UTC")
    tab.click("Save profile")
    expect tab.is_visible("Job coach, signed in as dana@example.com")
      and tab.is_visible("Employees")
    expect dana.send(Server.account.profile())
      == Profile { name: "Dana Ruiz", role: :coach, time_zone: "UTC" }
  })
}

test "a supervisor on a team can't become a coach, or choose an unknown zone" with scenarios {
  play(() => {
    sam = supervisor_of(joined("maya"), time_zone: "Mars/Olympus")
    was = sam.send(Server.account.profile())
    expect was.time_zone == "UTC" and not sam.send(Server.account.may_change_role())
    for changed in [Profile { ..was, role: :coach }, Profile { ..was, time_zone: "Mars/Olympus" }] {
      expect sam.send(Server.account.update(Edit.of(was, changed))) fails e and e.kind is :invalid
    }
  })
}

// ## Who may join

const not_listed = "Ask whoever runs this site"

fn coach_named(name: Str) -> Profile { Profile { name, role: :coach, time_zone: "UTC" } }

// Returns the reply to the code that was mailed.
fn join_as_owner(name: Str, domain: Str) -> Reply {
  since = checkpoint()
  _ = post_join(coach_named(name), none, domain: domain)
  post_join(coach_named(name), mailed_code(name, since, domain: domain), domain: domain)
}

test "only those who are listed may join, and an earlier account still works" with scenarios {
  play(() => {
    _ = joined("leo")
    start(["MAY_JOIN=agency.example, maya@example.com"])
    expect join_as_owner("Dana", "Agency.example").status() == 200
    (maya, domain) = (joined("maya"), each("example.com", "notagency.example"))
    maya.send(Server.team.invite(:coach, "eve@{domain}"))
    expect join_as_owner("eve", domain).contains(not_listed)
    expect anonymous().send(Server.account.sign_in("eve@{domain}", "a-password")) fails _
    anonymous().send(Server.account.sign_in("leo@example.com", "a-password"))
  })
}

type Mailbox = ann | joann | agency

table Domain | spelling: Str {
  listed     | "agency.example"
  longer     | "notagency.example"
  inside     | "mail.agency.example"
  around     | "agency.example.net"
}

// With no mailbox, it's the whole domain.
data Listing { mailbox: Mailbox?, domain: Domain, is_capitalized: Bool }
type Listings = List<Listing> where 1 <= it.size <= 3

fn Mailbox.spelling(self) -> Text {
  if self == :agency { "agency.example" } else { @name }
}

fn cased(text: Str, is_capitalized: Bool) -> Text {
  if is_capitalized { text.upper_ascii() } else { text }
}

fn Listing.spelling(self) -> Text {
  prefix: Text = if @mailbox is some(mailbox) { "{mailbox.spelling()}@" } else { "" }
  cased("{prefix}{@domain.spelling}", @is_capitalized)
}

test "an address joins just when it or its own domain is listed" (
  listings: Listings,
  is_capitalized: Bool,
) with scenarios {
  set_time_limit(5m)
  play(() => {
    start(["MAY_JOIN={listings.map(it => it.spelling()).join(",")}"])
    for mailbox in Mailbox.all {
      for domain in Domain.all {
        is_listed = listings.any(it => it.domain == domain and (it.mailbox else mailbox) == mailbox)
        reply = join_as_owner(
          cased(mailbox.spelling(), is_capitalized),
          cased(domain.spelling, is_capitalized),
        )
        expect if is_listed { reply.status() == 200 } else { reply.contains(not_listed) }
      }
    }
  })
}

// All that someone who can't read that address's mail is told about it.
fn replies_to_a_stranger(name: Str, own_code: Str) -> List<(Int, Text)> {
  (profile, address) = (coach_named(name), "{name}@example.com")
  replies = [
    post_join(profile, none),
    post_join(profile, ""),
    post_join(profile, "k7qm-2x9d-ht4b"),
    post_join(profile, Text(own_code)),
    anonymous().post_call(Server.account.join(profile, address, "short", none)),
    anonymous().post_call(Server.account.join(profile, address, "short", "k7qm-2x9d-ht4b")),
    anonymous().post_call(Server.account.sign_in(address, "a-guess-at-it")),
    anonymous().post_call(Server.reset.send_link(address)),
  ]

  replies.map(it => (it.status(), it.body))
}

test "only an address's owner can learn whether it's listed" with scenarios {
  play(() => {
    start(["MAY_JOIN=maya@example.com"])
    if each(false, true) { _ = joined("maya") }
    since = checkpoint()
    _ = post_join(coach_named("mal"), none)
    code = mailed_code("mal", since)
    expect replies_to_a_stranger("maya", code) == replies_to_a_stranger("eve", code)
  })
}

test "someone who isn't listed is told whom to ask, once they have entered their code"
    with scenarios, test_tabs {
  play(() => {
    start(["MAY_JOIN=agency.example"])
    (tab, since) = (open_tab("/"), checkpoint())
    tab.click("Create an account")
    tab.click(css("input[value=employee]"))
    tab.type("Email", "eve@example.com")
    tab.type("Name", "Eve")
    tab.type("Password", "a-password")
    tab.click("Join")
    tab.type("Code", mailed_code("eve", since))
    tab.click("Join")
    expect tab.is_visible("That address isn't on this site's list. Ask whoever runs this site.")
  })
}

test "a list that's mistyped stops the server" with scenarios {
  listed = each(" , ", "@agency.example", "agency", "agency.example maya@example.com")
  scenarios.run(main.main, autostart: false, settings: ["MAY_JOIN={listed}"], () => {
    ended = scenarios.run_command("")
    expect ended.exit_code == 2 and ended.stderr.contains("MAY_JOIN")
  })
}
