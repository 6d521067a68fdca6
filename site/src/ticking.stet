// Ticking forms for a batch, and what's shown if that's refused.
import widgets/toasts
import ../../share/batches { Outcome, Stop }

// Each form is kept as it was when it was ticked, even once the list no longer has it. A data
// table's own selection would drop such a row, and the batch would then go through unrefused.
pub helper ticks<T: Owned + Copy + Equal>(id_of: fn(T) -> Text) {
  var by_id = Map<Text, T>()
  var last_stops = List<Stop>()

  pub live rows: List<T> = @by_id.values()
  pub live stops: List<Stop> = @last_stops

  pub fn has(row: T) -> Bool { @by_id.has(id_of(row)) }

  pub fn add(more: [T]) {
    for row in more {
      if not has(row) { @by_id[id_of(row)] = row }
    }
  }

  pub fn remove(row: T) { @by_id.retain((id, _) => id != id_of(row)) }

  pub fn clear() {
    @by_id = Map()
    @last_stops = []
  }

  // `verb` says what a saved batch did to its forms, as in "retired".
  pub fn settle(outcome: Outcome, verb: Str) {
    match outcome {
      :saved(changed) => {
        clear()
        toasts.show("{form_count(changed)} {verb}.", kind: :success)
      }
      :refused(found) => {
        stopped = Set.of(found.map(stop => stop.id))
        @by_id.retain((id, _) => not stopped.has(id))
        @last_stops = found
      }
    }
  }
}

pub fn form_count(count: Int) -> Text {
  if count == 1 { "1 form" } else { "{count.with_commas()} forms" }
}

pub view TickBox<T: Owned + Copy + Equal>(
  ticks: ticks<T>,
  row: T,
  title: Str,
  may_tick: Bool = true,
) {
  <label>
    <input
      type="checkbox"
      aria-label="Tick {title}"
      checked={ticks.has(row)}
      disabled={not may_tick and not ticks.has(row)}
      on.change={if checked { ticks.add([row]) } else { ticks.remove(row) }}
    />
  </label>
}

pub view TickBar<T: Owned + Copy + Equal>(
  ticks: ticks<T>,
  label: Str,
  on.tick_all,
  children: view(),
) {
  <div class="row tick-bar">
    <button type="button" on.click={on.tick_all()}>{label}</button>
    if not ticks.rows.is_empty() {
      <button type="button" class="ghost" on.click={ticks.clear()}>"Untick all"</button>
    }
    <span class="muted" role="status">"{form_count(ticks.rows.size)} ticked"</span>
    children()
  </div>
}

// `next` says what to do about it.
pub view Refusal(
  stops: List<Stop>,
  next: Str = "These forms stopped it, and have lost their ticks.",
) {
  if not stops.is_empty() {
    <div class="refusal" role="alert">
      <p><strong class="danger">"Nothing was saved."</strong>" {next}"</p>
      <ul class="batch" tabindex="0" aria-label="Forms that stopped the batch">
        for stop in stops {
          <li class="typed"><strong>"{stop.title}: "</strong>{stop.why}</li>
        }
      </ul>
    </div>
  }
}
