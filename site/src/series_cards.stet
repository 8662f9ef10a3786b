// Her yes to a whole series. It goes with the full list of her visits, so that she can read each.
import calls
import widgets/toasts
import ../../src/series
import ../../src/visits { ShownVisit }
import ./visit_card { when }

pub view SeriesCards(visits: List<ShownVisit>) {
  live waiting = visits.filter(it => {
    it.booking.status is :proposed | :changed and not it.is_outside_shifts
  })

  for number, members in by_series(@waiting) key number {
    if members.size > 1 { <SeriesCard members={members}/> }
  }
}

fn by_series(visits: [ShownVisit]) -> Map<Int, List<ShownVisit>> {
  var groups = Map<Int, List<ShownVisit>>()
  for visit in visits {
    if visit.booking.series is some(number) { groups.get_or_insert(number, []).push(visit) }
  }

  groups
}

view SeriesCard(members: List<ShownVisit>) {
  live decision = calls.deciding_on(members.map(it => it.booking))

  fn say_yes() {
    left_out = await Server.series.confirm_all(@decision.seen)
    if left_out == 0 { return }
    changed = left_out.with_noun("visit", "visits")
    toasts.show("Your yes left out {changed} that had changed. Please look again.", duration: 0s)
  }

  <article class="card stack series">
    <h2>"Do these {members.size} weekly visits work?"</h2>
    <ul>
      for visit in members key visit.booking.number { <li>{when(visit)}</li> }
    </ul>
    <p class="small-print">
      "Each one is shown in full below, where you can also reply one at a time."
    </p>
    <div class="row">
      <button on.click={await say_yes()}>"Yes, all {members.size} work"</button>
    </div>
  </article>
}
