// Where an official changes a tournament's format, regions and limits, or deletes it.
import calls
import drafts
import editing { Draft }
import router
import widgets/dialog
import widgets/toasts
import ../../src/following { Coverage, Lineup }
import ../../src/organizing
import ./checklist { Checklist }
import ./details_form { DetailsFields }
import ./unsaved_conditions

pub view ConditionsTab(coverage: Coverage) {
  live id = coverage.lineup.id
  var draft = Draft.of(coverage.lineup.details)

  <div class="columns">
    <form
      class="card"
      edits={edit @draft}
      key={@id}
      on.submit={
        await Server.organizing.update(@id, form)
        toasts.show("The conditions have been saved.", kind: :success)
      }
    >
      <DetailsFields details={edit @draft}/>
      <drafts.Autosave name={unsaved_conditions.draft_name(@id)}/>
      <footer><button class="primary">"Save"</button></footer>
    </form>
    <div class="stack">
      <h2>"Can the draw start?"</h2>
      <Checklist obstacles={coverage.obstacles} has_unsaved={unsaved_conditions.exist(@id)}/>
      <p><DeleteButton lineup={coverage.lineup}/></p>
    </div>
  </div>
}

view DeleteButton(lineup: Lineup) {
  live decision = calls.deciding_on(lineup)

  <button
    class="ghost danger"
    on.click={
      if await dialog.confirm(
        "Delete {lineup.details.title}?",
        detail: "Its entries are deleted with it.",
        accept: "Delete",
        is_destructive: true,
      ) {
        await Server.organizing.delete(@decision.seen)
        router.replace("/")
      }
    }
  >
    "Delete this tournament"
  </button>
}
