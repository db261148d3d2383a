// The forms that enter a team and edit one.
import drafts
import editing { Draft }
import widgets/dialog
import widgets/toasts
import ../../share/choices { Entry }
import ../../src/entries
import ../../src/following { Lineup, PublicTeam }
import ./layout { Field }

pub view NewEntryForm(lineup: Lineup) {
  var draft = Draft<Entry>.blank()

  <form
    class="card new-entry"
    edits={edit @draft}
    key={lineup.id}
    on.submit={
      await Server.entries.enter(lineup.id, form)
      form.reset()
      toasts.show("Your team has been entered.", kind: :success)
    }
  >
    <EntryFields lineup={lineup} entry={edit @draft}/>
    <button class="primary">"Enter team"</button>
    <drafts.Autosave name="new entry"/>
  </form>
}

pub view EntryEditor(lineup: Lineup, team: PublicTeam, on.close) {
  var draft = Draft.of(team.entry)

  <dialog.Dialog aria-label="Edit a team" on.close={on.close()}>
    <form
      class="editor"
      edits={edit @draft}
      key={team.id}
      on.submit={
        await Server.entries.update(lineup.id, team.id, form)
        on.close()
      }
    >
      <h2>"Edit a team"</h2>
      <EntryFields lineup={lineup} entry={edit @draft}/>
      if team.pot is not none {
        <p class="muted">
          "If its secretary changes its name or region, it loses its pot until an official chooses again."
        </p>
      }
      <footer>
        <button class="primary">"Save"</button>
        <button type="button" on.click={on.close()}>"Cancel"</button>
      </footer>
    </form>
  </dialog.Dialog>
}

view EntryFields(lineup: Lineup, edit entry: Draft<Entry>) {
  <Field label="Team name" value={edit @entry.name} required autocomplete="off"/>
  <div>
    <label>
      "Home region"
      <select value={edit @entry.region_id} required>
        <option value="">"Choose…"</option>
        for region in lineup.details.regions { <option value={region.id}>{region.name}</option> }
      </select>
    </label>
  </div>
}
