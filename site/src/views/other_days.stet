// How much a move's saving depends on luck. One replay can flatter a move, so this tries it on more
// days with the same arrivals, where the service times fall differently.
import ../rules/compare
import ../rules/roster { Move, Period, Shift }
import ../rules/script { Script }
import ../wording { saving }

const day_count = 20

pub view OtherDays(day: Script, shifts: List<Shift>, move: Move, period: Period, is_likely: Bool) {
  var savings: List<Int> = []

  // The days are tried one at a time, so that the page stays free while a slider is dragged.
  task try_days {
    restart on day, shifts, move, period

    @savings.clear()
    await sleep(200ms)
    for seed in 0..day_count {
      @savings.push(compare.saved_on_other_day(day, shifts, move, period, seed))
      await sleep(10ms)
    }
  }

  (worst, best) = (@savings.min() else 0, @savings.max() else 0)
  (low, high) = (min(worst, 0), max(best, 1))

  <div class="other-days">
    <p>
      if @savings.size < day_count {
        "Trying it on {day_count} more days, with the service times drawn afresh…"
      } else {
        "On {day_count} more days, with the service times drawn afresh, it "
        <b>"helps on {@savings.count(saved => saved > 0)}"</b> ". "
        <span class="extremes">"Worst day: {saving(worst)}. Best day: {saving(best)}."</span>
      }
      if not is_likely {
        " These days share the doubt above, so don't rely on them either."
      }
    </p>
    <div class="strip" aria-hidden="true">
      <span class="zero" style.left="{share(0, low, high)}%"><small>"no change"</small></span>
      for index, saved in @savings key index {
        <i class.worse={saved <= 0} style.left="{share(saved, low, high)}%"></i>
      }
    </div>
  </div>
}

fn share(value: Int, low: Int, high: Int) -> F64 { F64(value - low) * 100.0 / F64(high - low) }
