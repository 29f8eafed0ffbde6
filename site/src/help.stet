// How to read the page, and its keyboard shortcuts.
import widgets/dialog
import widgets/shortcuts { Command }
import ./console
import ./focus
import ./rules/requests { last_week_days }
import ./rules/timetable { delivery_days }
import ./sim/desk { days_of_patience }

pub type Shortcut = run_or_pause | next_hour | next_day | next_week | help

pub const commands: List<Command<Shortcut>> = [
  Command { id: :run_or_pause, label: "Run or pause", keys: "p" },
  Command { id: :next_hour, label: "Pause, and go on an hour", keys: "h" },
  Command { id: :next_day, label: "Skip a day", keys: "d" },
  Command { id: :next_week, label: "Skip a week", keys: "w" },
  Command { id: :help, label: "Show this guide", keys: "?" },
]

pub view Help(on.close) {
  <dialog.Dialog class="help" aria-labelledby="help-title" on.close={on.close()}>
    <h2 id="help-title" tabindex="-1" autofocus>"How it works"</h2>
    <p>
      "You manage circulation for a made-up county with ten branches, three vans and 150 copies. Change the plan, and see how long the books go unread."
    </p>
    <h3>"Trying a plan"</h3>
    <p>
      "Your changes go into a draft. The year's figures and the studies follow it at once, while the map, Line, Clubs, Log and Recent weeks keep to the plan in force. Apply puts the whole draft in force and saves it, and Discard goes back to the plan in force."
    </p>
    <p>
      "Starting over keeps your draft. It's dropped if you reload, or apply a plan in another tab."
    </p>
    <h3>"The map"</h3>
    <p>
      "Every copy is drawn in its title's color, on a shelf that matches the key. The open books outside a branch are on loan from it. A county copy stays wherever it's returned, and changes vans overnight at Central. A copy with a gold diamond is borrowed from outside. Click a copy to follow it, or a cover to see who is waiting."
    </p>
    <h3>"The log"</h3>
    <p>
      "Log explains each decision, newest first, and keeps nine weeks. It starts with 60 entries, and Show older adds the next 60."
    </p>
    <h3>"Who gets a copy"</h3>
    <ul>
      <li>
        "The first in line gets the free copy that would reach them soonest, and swaps if a closer one turns up."
      </li>
      <li>
        "While a club in its last week has a member with no copy, none of its members swaps. A copy for that club goes to a member who has none."
      </li>
      <li>
        "A reader at the copy's own branch may jump the line, to save a van trip. So may a club, in the {last_week_days} days before it meets. So may a reader whom you rush. An open jump is taken, unless the first in line would get as quick a copy anyway, or a rush comes first."
      </li>
      <li>
        "A jump passes over everyone ahead who would have had a copy sooner. Once any of them has reached your limit, it isn't allowed."
      </li>
      <li>
        "A copy on the pickup shelf is held until the date that Line shows. A new pickup period, shorter or longer, is only for holds that begin once you apply it."
      </li>
    </ul>
    <h3>"Rushing a request"</h3>
    <ul>
      <li>
        "In Line, Rush marks a reader who has no copy promised, and Unrush takes the mark off. It comes off by itself when they're promised a copy. A club's set can't be rushed."
      </li>
      <li>
        "A rushed reader gets the free county copy that would reach them soonest, ahead of those who asked before them and of a nearby reader. Someone ahead may swap first, if that frees a quicker copy. A club in its last week still comes first. Of several rushed readers, the first to ask comes first."
      </li>
      <li>
        "A rush counts as passing over, so your limit can stop it. It never takes a copy that's promised, and nothing is borrowed for it."
      </li>
      <li>
        "While someone ahead has no copy and is at the limit, the row says that the rush is held up, and by whom. Someone whose copy is on the way can stop a rush too, and the row doesn't say so."
      </li>
      <li>
        "Each time that copies are handed out, the result is weighed against nobody being rushed: first for the clubs in their last week, and then for the rushed readers. If the first for whom it matters would be better off with no rush, the copies go that way, and a rushed reader who gets none keeps the mark. A rush may still turn out badly in a later hour."
      </li>
      <li>
        "Marks act at once, with no draft. A reload or starting over drops them, and the year's figures and the studies ignore them."
      </li>
    </ul>
    <h3>"Borrowing for club sets"</h3>
    <ul>
      <li>
        "A copy that's ordered from outside reaches Central at 8 am, {delivery_days} days later, and rides the vans from there. Clubs shows each set's last day to borrow, which is the last on which an order would be in time, or says that gathering starts too late to borrow."
      </li>
      <li>
        "On that day only, if the set is being gathered, each member with no copy gets one ordered while your borrowing limit has room. The earliest meeting goes first, and then the set that was ordered first. The member keeps that copy, and nobody is passed over."
      </li>
      <li>
        "An outside copy goes to nobody else. Once it's returned, or its set is called off, or new van days make it too late, it rides to Central and leaves. If it's still on order, it's canceled."
      </li>
      <li>
        "It counts against the limit from its order until it's canceled or leaves. Lowering the limit recalls nothing."
      </li>
    </ul>
    <h3>"The figures"</h3>
    <ul>
      <li>
        <strong>"Unread on the way to a loan"</strong>
        " is the time that copies spend waiting for a van, riding in one, or held on a shelf for someone, divided by the number of loans."
      </li>
      <li>
        <strong>"Readers who miss out"</strong>
        " don't come within the pickup period, or give up after {days_of_patience} days with no copy."
      </li>
      <li>
        <strong>"Copies borrowed"</strong>
        " counts each outside copy as it reaches Central. While it's in the county it counts in the other figures too, so totals can pass 150."
      </li>
      <li>
        "Every plan is tried on the same year of readers, without the requests that you add or rush. A difference of a tenth of a day, or a set or two, may be luck."
      </li>
    </ul>
    <h3>"Keys"</h3>
    <shortcuts.Sheet commands={commands}/>
    <footer>
      <button
        class="ghost"
        on.click={
          console.start_over()
          focus.forget_outside_copy()
          on.close()
        }
      >
        "Start over from January 4"
      </button>
      <button class="primary" on.click={on.close()}>"Close"</button>
    </footer>
  </dialog.Dialog>
}
