// An official's changes to a tournament's conditions, while they're only on this device.
import drafts

// With the slash first, it names the same draft however the screen's address is spelled.
pub fn draft_name(id: Str) -> Text { "/tournaments/{id}#conditions" }

// This counts those in the browser's other tabs, and any that are still being sent.
pub fn exist(id: Str) -> Bool { drafts.exists(draft_name(id)) }

fn discard(id: Str) {
  for draft in drafts.all.filter(draft => draft.place == draft_name(id)) { drafts.discard(draft) }
}

pub view Notice(id: Str) {
  <div class="unsaved" role="status">
    <p>
      <strong>"You have unsaved changes to the conditions."</strong>
      " Save or discard them before the first ball."
    </p>
    <div class="row">
      <a class="button chalk" href="/tournaments/{id}?tab=conditions">"Review and save"</a>
      <button class="chalk" on.click={discard(id)}>"Discard the changes"</button>
    </div>
  </div>
}
