// Everyone who is waiting for one title, in order, and what each has been promised.
import icons { Icon }
import unicode
import widgets/toasts
import ../console
import ../focus
import ../rules/calendar
import ../rules/network { Branch }
import ../rules/requests { is_outside }
import ../sim/catalog { Title, shown_number }
import ../sim/line_rows { Row }
import ../sim/status { status_of }

pub view LinePanel(title: Title) {
  live rows = line_rows.rows(console.session.county, title)

  <hgroup>
    <h2>{title.label}</h2>
    <p class="muted">"{title.author} · {title.copies} copies"</p>
  </hgroup>
  <CopyChips title={title}/>
  <RequestForm title={title}/>
  if @rows.is_empty() { <p class="empty">"Nobody is waiting for {title.label}."</p> }
  <ol class="line" aria-label="The line for {title.label}" tabindex="-1">
    for row in @rows { <LineRow title={title} row={row}/> }
  </ol>
}

// Each copy's number, in the color of its status.
view CopyChips(title: Title) {
  <div class="chips" role="group" aria-label="Copies to follow">
    for item in console.session.county.ledger(title).in_county() {
      status = status_of(console.session.county.ledger(title), item)
      words = "{title.copy_name(item)}: {status.label.lower_ascii()}"
      <button
        class="plain status-{status.name}"
        aria-label={words}
        data-tip={words}
        on.click={focus.follow(title, item)}
      >
        "{if is_outside(item) { "◆" } else { "" }}{shown_number(item)}"
      </button>
    }
  </div>
}

view RequestForm(title: Title) {
  var name = ""
  var branch = Branch.central

  live reader = unicode.trim(@name)

  fn add() {
    if @reader.is_empty() { return }
    console.request(title, @reader, @branch)
    toasts.show(
      "{@reader} is number {console.session.county.ledger(title).line.size} in line for {title.label}."
    )
    @name = ""
  }

  <form on.submit={add()}>
    <input aria-label="Reader's name" placeholder="Add a reader" maxlength="30" value={edit @name}/>
    <select aria-label="Pickup branch" value={edit @branch}>
      for choice in Branch.all { <option value={choice.name}>{choice.label}</option> }
    </select>
    <button disabled={@reader.is_empty()}>"Request"</button>
  </form>
}

view LineRow(title: Title, row: Row) {
  request = row.request

  <li class="status-{row.status?.name else "none"}">
    <span class="place">
      if row.seats == 1 { "{row.place}" } else { "{row.place}–{row.place + row.seats - 1}" }
    </span>
    <div class="who">
      <p>
        <strong>{request.reader}</strong> <small>
          " {request.branch.label}, since {calendar.short_date(calendar.day_of(request.asked_at))}"
        </small>
      </p>
      <p class="progress">{row.progress}</p>
      if request.is_rushed {
        <p class="rushed">
          <span class="badge hue-4">"Rushed"</span>
          if row.held_up_by is some(name) {
            <span class="held-up">"Held up by the limit: {name} can't be passed over again"</span>
          }
        </p>
      }
      for words in row.outside_progress { <p class="borrowed">{words}</p> }
      if request.passed_over > 0 {
        <Passes count={request.passed_over} limit={console.plan.pass_limit}/>
      }
    </div>
    if request.may_be_rushed() {
      verb = if request.is_rushed { "Unrush" } else { "Rush" }
      <button
        class="small rush"
        aria-label="{verb} request {row.place}, for {request.reader}"
        on.click={console.set_rushed(title, row.id, not request.is_rushed)}
      >
        {verb}
      </button>
    }
    if request.seat is none {
      <button
        class="ghost icon small"
        aria-label="Cancel request {row.place}, for {request.reader}"
        data-tip="Cancel this request"
        on.click={console.cancel_request(title, row.id)}
      >
        <Icon name={icons.x}/>
      </button>
    }
  </li>
}

view Passes(count: Int, limit: Int) {
  <p class="passes" class.at-limit={count >= limit}>
    if count > limit {
      "Passed over {count.with_noun("time", "times")} before the limit was lowered"
    } else {
      "Passed over {count} of {limit.with_noun("time", "times")}"
    }
  </p>
}
