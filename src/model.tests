// Runs generated actions on the real server and on a plain model that's written from NOTES.md, and
// compares what everyone sees after each. Unlike the request search, this notices a wrong reply.
import calls { Edit, Seen }
import server/scenarios { TestClient, kill, start, wait }
import ../share/marks { Mark }
import ../share/support { Support }
import ./agreed
import ./check_in
import ./coaching
import ./helpers {
  add_task, add_to_team, dismiss, entry_on, five_days, joined, nth_day, set_profile, share_days,
  signed_in, supervisor_of,
}
import ./main { play }
import ./offers { Offer }
import ./sharing
import ./state { DayEnd }
import ./task_list { Details }

with scenarios

type Job = till | bins
type CoachName = dana | noor
type DaysAgo = Int where -2 <= it <= 5  // Today can move back past an entry.
type DayCount = Int where 0 <= it <= 5
type Hours = Int where 1 <= it <= 23

table Zone | zone_name: Str       | hours_ahead: Int {
  utc      | "UTC"                | 0
  west     | "Pacific/Pago_Pago"  | -11
  east     | "Pacific/Kiritimati" | 14
}

type Action =
  | mark(Job, DaysAgo, Mark)
  | good_days(Job, DayCount)  // That many days go by, and she marks each as fine alone.
  | good_week(Job)
  | clear(Job, DaysAgo)
  | answer(Job, accepts: Bool)
  | choose_most(Job)
  | describe(Job, has_help: Bool)
  | put_away_or_back(Job)
  | share(Job, DaysAgo)
  | make_private(Job, DaysAgo)
  | change_coach(CoachName?)
  | end_day_at(DayEnd)
  | move_to(Zone)
  | pass_hours(Hours)
  | restart

type Actions = List<Action> where 8 <= it.size <= 16

// ## The model

data ModelEntry { mark: Mark, is_shared: Bool = false }

data ModelTask {
  support: Support = :alongside,
  helps: Text = "",
  review_day: Int = 0,
  is_active: Bool = true,
  entries: Map<Int, ModelEntry> = Map(),  // by day
  first_day: Int = -99,
  decision_count: Int = 0,
}

data Model {
  hour: Int = 9,  // in UTC, counting from the midnight that began day 0
  zone: Zone = :utc,
  day_ends_at: Int = 0,
  coach: CoachName? = none,
  tasks: List<ModelTask>,
}

fn Model.today(self) -> Int {
  on_her_clock = @hour + @zone.hours_ahead
  day = on_her_clock.floor_div(24)
  if on_her_clock.floor_mod(24) < @day_ends_at { day - 1 } else { day }
}

fn ModelTask.run(self) -> Int {
  var count = 0
  for day in @entries.keys().sorted() {
    if day < @first_day { continue }
    count = if @entries.get(day)?.mark == :fine_alone { count + 1 } else { 0 }
  }

  min(count, 5)
}

fn ModelTask.offer(self) -> Support? {
  if @is_active and @run() == 5 { Support.all.get(Int(@support) + 1) } else { none }
}

fn ModelTask.review(edit self, today: Int) {
  if today > @review_day { @review_day = today }
}

fn ModelTask.decide(edit self, today: Int, support: Support) {
  @support = support
  @decision_count += 1
  @first_day = max(@first_day, today)
  for day in @entries.keys() { @first_day = max(@first_day, day + 1) }
}

fn ModelTask.shared(self) -> List<(Int, Mark)> {
  @entries.keys().sorted().filter_map(day => {
    entry = try @entries.get(day)
    if entry.is_shared { (day, entry.mark) } else { none }
  })
}

// ## Both together

data World { maya: TestClient, id: Text, sam: TestClient, coaches: List<TestClient>, model: Model }

fn Job.number(self) -> Int { Int(self) + 1 }

fn World.mark(edit self, job: Job, day: Int, mark: Mark) {
  has_come = day <= @model.today()
  edit saved = @model.tasks[Int(job)]
  is_allowed = (saved.is_active and has_come) or saved.entries.has(day)
  reply = @maya.post_call(Server.check_in.mark(job.number(), nth_day(day), mark))
  expect reply.status() == if is_allowed { 200 } else { 400 }
  if is_allowed {
    saved.entries.get_or_insert(day, ModelEntry { mark }).mark = mark
  }
}

fn World.pass_hours(edit self, count: Int) {
  wait(1h * count)
  @model.hour += count

  // A session ends after 30 days.
  (@maya, @sam) = (signed_in("maya"), signed_in("sam"))
  @coaches = CoachName.all.map(it => signed_in(it.name))
}

fn World.good_days(edit self, job: Job, count: Int) {
  @pass_hours(24 * count)
  for ago in reverse 0..count { @mark(job, @model.today() - ago, :fine_alone) }
}

// She sends the offer that she would have next, whether or not she has earned it.
fn World.answer(edit self, job: Job, accepts: Bool) {
  today = @model.today()
  edit saved = @model.tasks[Int(job)]
  offer = Offer {
    task_number: job.number(),
    task_name: job.name,
    from: saved.support,
    to: Support.all.get(Int(saved.support) + 1) else saved.support,
    round: saved.decision_count,
  }

  status = @maya.post_call(Server.offers.answer(Seen.of(offer), accepts)).status()
  if saved.offer() is some(level) {
    expect status == 200
    saved.decide(today, if accepts { level } else { saved.support })
    if accepts { saved.review(today) }
  } else {
    expect status == 400
  }
}

fn World.change_coach(edit self, coach: CoachName?) {
  if @model.coach is not none { dismiss(@maya, :coach) }
  if coach is some(next) {
    _ = add_to_team(@maya, :coach, next.name, @coaches[Int(next)])
  }

  @model.coach = coach
  for edit saved in @model.tasks {
    for _, edit entry in saved.entries { entry.is_shared = false }
  }
}

fn World.act(edit self, action: Action) {
  today = @model.today()
  match action {
    :mark(job, ago, mark) => @mark(job, today - ago, mark)
    :good_days(job, count) => @good_days(job, count)
    :good_week(job) => @good_days(job, 5)
    :clear(job, ago) => if @model.tasks[Int(job)].entries.swap_remove(today - ago) is not none {
      @maya.send(Server.check_in.clear(Seen.of(entry_on(@maya, job.number(), today - ago))))
    }
    :answer(job, accepts) => @answer(job, accepts)
    :choose_most(job) => {
      edit saved = @model.tasks[Int(job)]
      status = @maya.post_call(Server.offers.choose_more(job.number(), :alongside)).status()
      expect status == if saved.support == :alongside { 400 } else { 200 }
      if saved.support != :alongside {
        saved.decide(today, :alongside)
        saved.review(today)
      }
    }
    :describe(job, has_help) => {
      edit saved = @model.tasks[Int(job)]
      was = Details { name: job.name, helps: saved.helps }
      now = Details { ..was, helps: if has_help { "A list" } else { "" } }
      _ = @maya.send(Server.task_list.describe(job.number(), Edit.of(was, now)))
      if now.helps != saved.helps { saved.review(today) }
      saved.helps = now.helps
    }
    :put_away_or_back(job) => {
      edit saved = @model.tasks[Int(job)]
      saved.is_active = not saved.is_active
      @maya.send(Server.task_list.set_active(job.number(), saved.is_active))
    }
    :share(job, ago) => if @model.coach is not none
        and edit @model.tasks[Int(job)].entries.get(today - ago) is some(entry) {
      share_days(@maya, job.number(), [today - ago])
      entry.is_shared = true
    }
    :make_private(job, ago) => {
      @maya.send(Server.sharing.make_private(job.number(), nth_day(today - ago)))
      if edit @model.tasks[Int(job)].entries.get(today - ago) is some(entry) {
        entry.is_shared = false
      }
    }
    :change_coach(coach) => @change_coach(coach)
    :end_day_at(hour) => {
      set_profile(@maya, day_ends_at: hour)
      @model.day_ends_at = hour
    }
    :move_to(zone) => {
      set_profile(@maya, time_zone: zone.zone_name)
      @model.zone = zone
    }
    :pass_hours(count) => @pass_hours(count)
    :restart => {
      kill()
      start([])
    }
  }
}

fn World.compare(self) {
  (tasks, today) = (@model.tasks, nth_day(@model.today()))
  expect @maya.send(Server.check_in.on_day(none)).today == today
  own = @maya.send(Server.task_list.all())
  expect own.map(it => (it.support, it.run, it.offer?.to))
    == tasks.map(it => (it.support, it.run(), it.offer()))
  expect own.map(it => it.reviewed_on) == tasks.map(it => some(nth_day(it.review_day)))

  // A later day opens just when it has an entry, and then shows only those.
  for day in [@model.today() + 1, @model.today() + 2] {
    (marks, opening) =
      (tasks.filter_map(it => it.entries.get(day)?.mark), Server.check_in.on_day(nth_day(day)))
    if marks.is_empty() {
      expect @maya.send(opening) fails e and e.kind is :invalid
    } else {
      expect @maya.send(opening).lines.map(it => it.entry?.mark) == marks.map(it => some(it))
    }
  }

  listed = tasks.filter(it => it.is_active).map(it => (it.support, some(nth_day(it.review_day))))
  agreement = copy @sam.send(Server.agreed.for_my_teams())[0]
  expect agreement.tasks.map(it => (it.support, it.reviewed_on)) == listed
  expect @maya.send(Server.agreed.preview()) == agreement

  for name in CoachName.all {
    reading = Server.coaching.shared_entries(@id)
    coach = @coaches[Int(name)]
    if @model.coach == name {
      client = coach.send(Server.coaching.one_client(@id))
      expect client.today == today
      expect client.tasks.sorted_by(it => it.number).map(it => (it.support, it.reviewed_on))
        == listed
      expect coach.send(reading).map(it => (it.task_number, it.day, it.mark))
        == Job.all.flat_map(job => {
          tasks[Int(job)].shared().map(((day, mark)) => (job.number(), nth_day(day), mark))
        })
    } else {
      expect coach.send(reading) fails e and e.kind is :not_found
      expect coach.send(Server.agreed.for_my_teams()).is_empty()
    }
  }
}

// Both tasks begin with an offer and with shared entries, so that short runs reach those.
fn World.new() -> World {
  maya = joined("maya")
  sam = supervisor_of(maya)
  id = maya.send(Server.agreed.preview()).employee_id
  coaches = CoachName.all.map(it => joined(it.name, :coach))
  var world = World { maya, id, sam, coaches, model: Model { tasks: [ModelTask {}, ModelTask {}] } }
  world.change_coach(:dana)
  for job in Job.all {
    _ = add_task(world.maya, job.name)
    for day in five_days { world.mark(job, day, :fine_alone) }
    for ago in [DaysAgo(0), DaysAgo(1)] { world.act(:share(job, ago)) }
  }

  world
}

test "what she, her coaches and her supervisor see agrees with a plain model" (actions: Actions) {
  set_time_limit(10m)
  play(() => {
    var world = World()
    for action in actions {
      world.act(action)
      world.compare()
    }
  })
}
