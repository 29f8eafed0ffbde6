// Says how the draft differs from the plan in force, and offers to apply or discard it.
import ./console
import ./sim/differences

pub view DraftBar() {
  if console.has_draft {
    <section class="draft-bar" aria-label="Your draft">
      <strong role="status">"Draft, not in force"</strong>
      <ul>
        for change in differences.between(console.plan, console.draft) {
          <li>"{change.setting}: {change.in_force} → " <b>{change.drafted}</b></li>
        }
      </ul>
      <div class="buttons">
        <button on.click={console.discard_draft()}>"Discard"</button>
        <button class="primary" on.click={console.apply_draft()}>"Apply"</button>
      </div>
    </section>
  }
}
