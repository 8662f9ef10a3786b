import server/scenarios { TestClient, anonymous, checkpoint }
import ../agreed
import ../coaching
import ../helpers {
  add_note, coached, five_days, mailed_code, mark_and_share, mark_days, plan_at, Scene, signed_in,
  supervisor_of,
}
import ../main { play }
import ../reset

// Each of these has a proof in her_changes.stet.
const proved = """
  account/update check_in/mark check_in/write_note check_in/clear offers/answer offers/choose_more
  sharing/share sharing/make_private task_list/add task_list/describe task_list/set_active
  task_list/move team/invite team/remove team/respond team/leave visits/reply visits/clear_away
  shifts/set_week shifts/set_date shifts/undo_date series/confirm_all suggestions/make
  requests/ask requests/remove
  """

// These are her coach's, and have a proof in privacy.stet.
const by_her_coach = """
  visits/add visits/change visits/cancel series/add series/cancel_from suggestions/accept
  requests/answer
  """

// A proof can't follow these through Stet's sign-in, so they're tested below.
const about_signing_in = """
  account/join account/sign_in account/change_password reset/send_link reset/set_password sign_out
  """

const queries = """
  account/profile account/my_email account/may_change_role agreed/for_my_teams agreed/preview
  check_in/on_day check_in/entry coaching/clients coaching/one_client coaching/shared_entries
  journal/rows offers/open offers/past_decisions sharing/my_coach task_list/all task_list/one
  team/places team/invitations visits/agenda visits/plan_of visits/mine visits/coming_up live session
  shifts/mine shifts/of_client requests/mine
  """

test "no mutation is added without a proof that it copies nothing out of her entries"
    with scenarios {
  play(() => {
    listed: Text = "{proved} {by_her_coach} {about_signing_in} {queries}"
    for (_, path) in scenarios.served_routes() {
      name = path.strip_prefix("/_calls/") else continue
      expect listed.words().list().has(name)
    }
  })
}

fn sent_to_her_team(coach: TestClient, supervisor: TestClient, id: Str) -> List<Text> {
  replies = [
    supervisor.post_call(Server.agreed.for_my_teams()),
    coach.post_call(Server.coaching.one_client(id)),
    coach.post_call(Server.coaching.shared_entries(id)),
    coach.post_call(Server.visits.agenda()),
  ]

  expect replies.all(it => it.status() == 200)
  replies.map(it => it.body)
}

test "signing in and out, and changing or resetting her password, show her team nothing"
    with scenarios {
  play(() => {
    Scene { maya, dana, id } = coached()
    sam = supervisor_of(maya)
    dana.send(Server.visits.add(id, plan_at(1, 10)))
    mark_and_share(maya, 1, [-5], :fine_alone)
    mark_days(maya, 1, five_days, :needed_help)
    add_note(maya, 1, 0, "A secret")
    before = sent_to_her_team(dana, sam, id)

    since = checkpoint()
    anonymous().send(Server.reset.send_link("maya@example.com"))
    anonymous().send(Server.reset.set_password(mailed_code("maya", since), "a-new-password"))
    again = signed_in("maya", "a-new-password")
    changed = again.post_call(Server.account.change_password("a-new-password", "a-third-password"))
    expect changed.status() == 200
    expect again.with_login(changed).post("/_calls/sign_out", "").status() == 204
    expect sent_to_her_team(dana, sam, id) == before
  })
}
