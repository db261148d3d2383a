// The fields for a tournament's name, format and regions, and the screen that creates one.
import drafts
import editing { Draft }
import icons { Icon }
import router
import ../../src/organizing
import ../../share/choices { Details }
import ./layout { Field, NarrowLayout }
import ../../src/account

view NewTournamentScreen() at "/new" in NarrowLayout {
  live viewer = await Server.account.viewer()

  <title>"New tournament"</title>
  <h1>"New tournament"</h1>
  if @viewer?.is_official == true {
    <NewTournamentForm/>
  } else {
    <p class="alert">"Only an official can create a tournament."</p>
  }
}

view NewTournamentForm() {
  var draft = Draft<Details>.blank().preset((edit new) => new.regions.add().id.set(0))

  <form
    class="card"
    edits={edit @draft}
    key={1}
    on.submit={
      id = await Server.organizing.create(form)
      router.push("/tournaments/{id}?tab=teams")
    }
  >
    <DetailsFields details={edit @draft}/>
    <drafts.Autosave name="new tournament"/>
    <footer>
      <button class="primary">"Create and open entries"</button>
      <button
        type="button"
        on.click={
          form.reset()
          router.push("/")
        }
      >
        "Cancel"
      </button>
    </footer>
  </form>
}

pub view DetailsFields(edit details: Draft<Details>) {
  live places = (@details.group_count.value() else 0) * (@details.pot_count.value() else 0)

  <Field label="Tournament name" value={edit @details.title} required/>
  <Field label="When and where the draw is held (optional)" value={edit @details.notice}/>
  <div class="format">
    <label>
      "Groups"
      <select value={edit @details.group_count}>
        for count in 2..=8 { <option value={count}>"{count}"</option> }
      </select>
    </label>
    <label>
      "Pots"
      <select value={edit @details.pot_count}>
        for count in 2..=8 { <option value={count}>"{count}"</option> }
      </select>
    </label>
    <small class="muted">
      "Each group takes one team from each pot, which makes {@places} places."
    </small>
  </div>
  <RegionFields details={edit @details}/>
}

view RegionFields(edit details: Draft<Details>) {
  <div class="regions" role="group" aria-label="Regions">
    <div class="region-row headings" aria-hidden="true">
      <span>"Regions"</span><span>"Most in a group"</span>
    </div>
    for i, region in @details.regions {
      <div class="region-row">
        <div>
          <input aria-label="Region {i + 1}" value={edit @details.regions[i].name} required/>
        </div>
        <div>
          <select aria-label="Limit for region {i + 1}" value={edit @details.regions[i].limit}>
            for limit in 1..=8 {
              <option value={limit}>{limit.with_noun("team", "teams")}</option>
            }
          </select>
        </div>
        <button
          type="button"
          class="ghost icon"
          aria-label="Remove region {i + 1}"
          on.click={_ = @details.regions.remove(i)}
        >
          <Icon name={icons.x}/>
        </button>
      </div>
    }
    <div>
      <button
        type="button"
        class="small"
        on.click={@details.regions.add().id.set(1 + Random.below(1 << 50))}
      >
        <Icon name={icons.plus}/>"Add a region"
      </button>
    </div>
  </div>
}
