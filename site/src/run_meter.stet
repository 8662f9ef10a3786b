// How far a task's run has come. The check-in doesn't show this, so that the wish to keep a streak
// can't sway an honest mark.
import ../../share/support { steady_run }
import ../../src/task_list { OwnTask }

pub view RunMeter(own: OwnTask) {
  if own.is_active and own.support != :independent {
    <p class="run">
      <span class="steps" aria-hidden="true">
        for step in 0..steady_run { <span class.taken={step < own.run}></span> }
      </span>
      "{own.run} of {steady_run} fine alone in a row"
    </p>
  }
}
