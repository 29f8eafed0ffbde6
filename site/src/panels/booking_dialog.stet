// The form by which the manager springs a book club of her own on the county.
import unicode
import widgets/dialog
import ../console
import ../focus
import ../rules/calendar
import ../rules/network { Branch }
import ../sim/catalog { Title }
import ../sim/clubs { Booking, SetSize }

type DaysAhead = Int where 1 <= it <= 60, "Choose from 1 to 60 days."

pub view BookingDialog(on.close) {
  var club = "The Night Owls"
  var title = focus.title
  var branch = Branch.millbrook
  var size: SetSize? = 12
  var days_ahead: DaysAhead? = 14

  // The clock runs on while this is open, so the date is counted from the day that it's sent.
  live meeting_day = @days_ahead.map(days => console.session.county.today() + days)
  live booking = filled_in(unicode.trim(@club), @title, @branch, @size, @meeting_day)

  fn send() {
    console.book_set(@booking else return)
    on.close()
  }

  <dialog.Dialog aria-labelledby="order-title" on.close={on.close()}>
    <form on.submit={send()}>
      <h2 id="order-title">"Order a club set"</h2>
      <label>"Club" <input maxlength="30" value={edit @club}/></label>
      <div class="pair">
        <label>
          "Title"
          <select value={edit @title}>
            for choice in Title.all { <option value={choice.name}>{choice.label}</option> }
          </select>
        </label>
        <label>
          "Branch"
          <select value={edit @branch}>
            for choice in Branch.all { <option value={choice.name}>{choice.label}</option> }
          </select>
        </label>
        <label>
          "Copies"
          <input aria-label="Copies" inputmode="numeric" value={edit @size}/>
          <small class.danger={@size is none}>"From 2 to 12"</small>
        </label>
        <label>
          "Days until they meet"
          <input aria-label="Days until they meet" inputmode="numeric" value={edit @days_ahead}/>
          <small class.danger={@meeting_day is none}>
            {@meeting_day.map(calendar.date_text) else "From 1 to 60"}
          </small>
        </label>
      </div>
      <footer>
        <button type="button" on.click={on.close()}>"Cancel"</button>
        <button class="primary" disabled={@booking is none}>"Order"</button>
      </footer>
    </form>
  </dialog.Dialog>
}

fn filled_in(
  club: Str,
  title: Title,
  branch: Branch,
  size: SetSize?,
  meeting_day: Int?,
) -> Booking? {
  if club.is_empty() { return none }
  Booking { club, title, branch, size: try size, meeting_day: try meeting_day }
}
