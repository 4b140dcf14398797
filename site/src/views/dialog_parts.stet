// What the dialogs for a line, a heading and a discard have in common.
import ../draft { Outcome }

pub const changed_since_opened =
  "This line has been changed or removed since you opened it. Cancel to see."

// Shows what its caller says of the draft, and then why that can't be saved, if it can't.
pub view Preview<T: Copy + Owned>(outcome: Outcome<T>, children: view()) {
  <p
    class="alert preview"
    class.danger={outcome is :wrong(_)}
    class.success={outcome is :ready(_)}
    role="status"
  >
    children()
    if outcome is :unfinished(text) | :wrong(text) { <span>{text}</span> }
  </p>
}

pub view Footer(can_save: Bool, on.close) {
  <footer>
    <button type="button" on.click={on.close()}>"Cancel"</button>
    <button class="primary" disabled={not can_save}>"Save"</button>
  </footer>
}
