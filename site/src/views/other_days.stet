// How much a move's saving depends on luck. One replay can flatter a move, so this shows it on more
// days with the same arrivals, where the service times fall differently.
import ../rules/compare { Trial, other_day_count }
import ../wording { saving }

pub view OtherDays(trial: Trial) {
  (worst, best) = (trial.other_days.min() else 0, trial.other_days.max() else 0)
  (low, high) = (min(worst, 0), max(best, 1))

  <div class="other-days">
    <p>
      if not trial.has_tried_every_day() {
        if trial.is_being_checked() { <strong>"This saving is still being checked. "</strong> }
        "Trying it on {other_day_count} more days, with the service times drawn afresh…"
      } else {
        "On {other_day_count} more days, with the service times drawn afresh, it "
        <b>"helps on {trial.days_helped()}"</b> ". "
        <span class="extremes">"Worst day: {saving(worst)}. Best day: {saving(best)}."</span>
      }
      if trial.doubts().any(doubt => doubt != :may_be_luck) {
        " These days share the doubt above, so don't rely on them either."
      }
    </p>
    <div class="strip" aria-hidden="true">
      <span class="zero" style.left="{share(0, low, high)}%"><small>"no change"</small></span>
      for index, saved in trial.other_days key index {
        <i class.worse={saved <= 0} style.left="{share(saved, low, high)}%"></i>
      }
    </div>
  </div>
}

fn share(value: Int, low: Int, high: Int) -> F64 { F64(value - low) * 100.0 / F64(high - low) }
