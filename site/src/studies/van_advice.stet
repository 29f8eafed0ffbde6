// Tries every way to move one van run, and lists those that help the most.
import ../console
import ../forecast
import ../sim/figures { Figure }
import ../sim/moves { Move, moves_from }
import ../sim/trial { Outcome }

const most_listed = 5
const listed_figures: List<Figure> = [:unread, :wait, :sets]

pub view VanAdvice() {
  live moves = moves_from(console.draft)
  live tried = @moves.filter_map(move => (move, try forecast.outcome_of(move.plan)))
  live is_done = @tried.size == @moves.size and not forecast.is_stale
  live best = @tried
    .filter(((_, year)) => Figure.unread.verdict(forecast.latest, year) == :better)
    .sorted_by(((_, year)) => year.tally.unread_days())

  task try_each {
    restart on @moves

    await forecast.study(@moves.map(move => move.plan))
  }

  <div class="study">
    <div>
      <h2>"Could the same vans do better?"</h2>
      <p class="muted">
        "This tries every way to move one run to another day, for a year each. These are the moves that leave copies unread for the least time, compared with your plan."
      </p>
    </div>
    <div class="advice" tabindex="-1">
      // The list waits for the last trial, so that no row moves just as it's chosen.
      if @moves.is_empty() {
        <p class="empty">"Every van runs every day, so there's nothing to move."</p>
      } else if not @is_done {
        <label class="empty">
          "Tried {@tried.size} of {@moves.size} moves…"
          <progress max={@moves.size} value={@tried.size}></progress>
        </label>
      } else if @best.is_empty() {
        <p class="empty">
          "None of the {@moves.size} moves helps. These are good days for this many runs."
        </p>
      } else {
        <ol aria-label="The best moves">
          for (move, year) in @best.first_items(most_listed) key move.text() {
            <MoveRow move={move} year={year}/>
          }
        </ol>
      }
    </div>
  </div>
}

view MoveRow(move: Move, year: Outcome) {
  <li class="route-{move.route.name}">
    <strong>{move.text()}</strong>
    <dl>
      for figure in listed_figures {
        <div>
          <dt>{figure.label}</dt>
          <dd>
            "{figure.text(year)} "
            <span class="verdict-{figure.verdict(forecast.latest, year).name}">
              {figure.change(forecast.latest, year)}
            </span>
          </dd>
        </div>
      }
    </dl>
    <button aria-label={move.text()} on.click={console.set_draft(move.plan)}>"Move it"</button>
  </li>
}
