// The fields for a tournament's name, format, byes and regions, and the screen that creates one.
import drafts
import editing { Draft }
import icons { Icon }
import router
import ../../src/organizing
import ../../share/choices { Details }
import ../../share/labels { group_letter, group_name }
import ./layout { Field, NarrowLayout }
import ../../src/account

view NewTournamentScreen() at "/new" in NarrowLayout {
  live viewer = await Server.account.viewer()

  <title>"New tournament"</title>
  <h1>"New tournament"</h1>
  if @viewer?.is_official == true {
    <NewTournamentForm/>
  } else {
    <p class="alert">"Only an official can create a tournament."</p>
  }
}

view NewTournamentForm() {
  var draft = Draft<Details>.blank().preset((edit new) => new.regions.add().id.set(0))

  <form
    class="card"
    edits={edit @draft}
    key={1}
    on.submit={
      id = await Server.organizing.create(form)
      router.push("/tournaments/{id}?tab=teams")
    }
  >
    <DetailsFields details={edit @draft}/>
    <drafts.Autosave name="new tournament"/>
    <footer>
      <button class="primary">"Create and open entries"</button>
      <button
        type="button"
        on.click={
          form.reset()
          router.push("/")
        }
      >
        "Cancel"
      </button>
    </footer>
  </form>
}

pub view DetailsFields(edit details: Draft<Details>) {
  live group_count = @details.group_count.value() else 0
  live byes = (@details.byes.value() else []).filter(group => group < @group_count)
  live places = @group_count * (@details.pot_count.value() else 0) - @byes.size

  <Field label="Tournament name" value={edit @details.title} required/>
  <Field label="When and where the draw is held (optional)" value={edit @details.notice}/>
  <div class="format">
    <label>
      "Groups"
      // A group that's removed takes its bye with it.
      <select value={edit @details.group_count} on.change={@details.byes.set(@byes)}>
        for count in 2..=8 { <option value={count}>"{count}"</option> }
      </select>
    </label>
    <label>
      "Pots"
      <select value={edit @details.pot_count}>
        for count in 2..=8 { <option value={count}>"{count}"</option> }
      </select>
    </label>
    <fieldset>
      <legend>"Groups with a bye in the last pot"</legend>
      <div class="row">
        for group in 0..@group_count {
          <label>
            <input
              type="checkbox"
              aria-label="Bye in {group_name(group)}"
              value={group}
              checked={edit @details.byes}
              // They're saved in order, so a bye that's ticked again isn't an unsaved change.
              on.change={@details.byes.set(@byes.sorted())}
            />
            {group_letter(group)}
          </label>
        }
      </div>
    </fieldset>
    <small class="muted">
      exception = if @byes.is_empty() { "" } else { " unless it has a bye there" }
      "Each group takes one team from each pot{exception}, which makes {@places} places."
    </small>
  </div>
  <RegionFields details={edit @details}/>
}

view RegionFields(edit details: Draft<Details>) {
  <div class="regions" role="group" aria-label="Regions">
    <div class="region-row headings" aria-hidden="true">
      <span>"Regions"</span><span>"Most in a group"</span>
    </div>
    for i, region in @details.regions {
      <div class="region-row">
        <div>
          <input aria-label="Region {i + 1}" value={edit @details.regions[i].name} required/>
        </div>
        <div>
          <select aria-label="Limit for region {i + 1}" value={edit @details.regions[i].limit}>
            for limit in 1..=8 {
              <option value={limit}>{limit.with_noun("team", "teams")}</option>
            }
          </select>
        </div>
        <button
          type="button"
          class="ghost icon"
          aria-label="Remove region {i + 1}"
          on.click={_ = @details.regions.remove(i)}
        >
          <Icon name={icons.x}/>
        </button>
      </div>
    }
    <div>
      <button
        type="button"
        class="small"
        on.click={@details.regions.add().id.set(1 + Random.below(1 << 50))}
      >
        <Icon name={icons.plus}/>"Add a region"
      </button>
    </div>
  </div>
}
