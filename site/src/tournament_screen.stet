// One tournament. The open tab, and any ball that's being replayed, are kept in the address.
import widgets/tabs
import ../../src/account
import ../../src/entries
import ../../src/following
import ./badges { StageBadge }
import ./checklist { Checklist }
import ./conditions_tab { ConditionsTab }
import ./draw_tab { DrawTab }
import ./layout { Layout }
import ./pots_tab { PotsTab }
import ./teams_tab { TeamsTab }

table Section | label: Str   | is_for_organizers: Bool {
  draw        | "Draw"       | false
  teams       | "Teams"      | false
  pots        | "Pots"       | true
  conditions  | "Conditions" | true
}

view TournamentScreen(
  id: Text,
  edit tab: Section = :draw,
  edit ball: Int? = none,
) at "/tournaments/{id}" in Layout {
  live coverage = await Server.following.coverage(id)
  live viewer = await Server.account.viewer()
  live entered_by = await Server.entries.entered_by(id)
  live details = @coverage.lineup.details
  live is_official = @viewer?.is_official == true
  live may_organize = @is_official and @coverage.balls.is_empty()
  live sections = Section.all.filter(section => @may_organize or not section.is_for_organizers)
  live shown = if @sections.has(@tab) { @tab } else { Section.draw }

  // An official's screen may be on a projector, where it shouldn't single out any team.
  live own_team_ids =
    @entered_by.filter(team => team.is_own and not @is_official).map(team => team.team_id)

  <title>{@details.title}</title>
  <header>
    <hgroup>
      <h1>{@details.title}</h1>
      <p>
        {@details.format()}
        if not @details.notice.is_blank() { " · {@details.notice}" }
      </p>
    </hgroup>
    <StageBadge
      details={@details}
      team_count={@coverage.lineup.teams.size}
      drawn_count={@coverage.balls.size}
    />
  </header>
  <tabs.Tabs
    id="sections"
    aria-label="Sections"
    items={@sections}
    selected={@shown}
    on.select={@tab = value}
  >
    view label(section) { {section.label} }
  </tabs.Tabs>
  <tabs.Panel id="sections" class="stack">
    match @shown {
      :draw => <DrawTab
        coverage={@coverage}
        replayed={edit @ball}
        is_official={@is_official}
        own_team_ids={@own_team_ids}
      />
      :teams => <TeamsTab coverage={@coverage} viewer={@viewer} entered_by={@entered_by}/>
      :pots => {
        <PotsTab lineup={@coverage.lineup}/>
        <Checklist obstacles={@coverage.obstacles}/>
      }
      :conditions => <ConditionsTab coverage={@coverage}/>
    }
  </tabs.Panel>
}
