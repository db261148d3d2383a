// One tournament. The tab that's open is kept in the address.
import widgets/tabs
import ../../src/account
import ../../src/entries
import ../../src/following
import ./badges { StageBadge }
import ./checklist { Checklist }
import ./conditions_tab { ConditionsTab }
import ./layout { Layout }
import ./pots_tab { PotsTab }
import ./teams_tab { TeamsTab }

table Section | label: Str   | is_for_organizers: Bool {
  teams       | "Teams"      | false
  pots        | "Pots"       | true
  conditions  | "Conditions" | true
}

view TournamentScreen(id: Text, edit tab: Section = :teams) at "/tournaments/{id}" in Layout {
  live coverage = await Server.following.coverage(id)
  live viewer = await Server.account.viewer()
  live changeable = await Server.entries.changeable(id)
  live details = @coverage.lineup.details
  live may_organize = @viewer?.is_official == true and @coverage.balls.is_empty()
  live sections = Section.all.filter(section => @may_organize or not section.is_for_organizers)
  live shown = if @sections.has(@tab) { @tab } else { Section.teams }

  <title>{@details.title}</title>
  <header>
    <hgroup>
      <h1>{@details.title}</h1>
      <p>
        "{@details.group_count} groups of {@details.pot_count}"
        if not @details.notice.is_blank() { " · {@details.notice}" }
      </p>
    </hgroup>
    <StageBadge details={@details} drawn_count={@coverage.balls.size}/>
  </header>
  <tabs.Tabs
    id="sections"
    aria-label="Sections"
    items={@sections}
    selected={@shown}
    on.select={@tab = value}
  >
    view label(section) { {section.label} }
  </tabs.Tabs>
  <tabs.Panel id="sections" class="stack">
    match @shown {
      :teams => <TeamsTab coverage={@coverage} viewer={@viewer} changeable={@changeable}/>
      :pots => {
        <PotsTab lineup={@coverage.lineup}/>
        <Checklist obstacles={@coverage.obstacles}/>
      }
      :conditions => <ConditionsTab coverage={@coverage}/>
    }
  </tabs.Panel>
}
