// Offers to apply or discard the draft, at the foot of the window.
import ./console

pub view DraftBar() {
  if console.has_draft {
    <section class="draft-bar" aria-label="Your draft">
      <strong>"Your draft isn't in force yet."</strong>
      <div class="buttons">
        <button on.click={console.discard_draft()}>"Discard"</button>
        <button class="primary" on.click={console.apply_draft()}>"Apply"</button>
      </div>
    </section>
  }
}
