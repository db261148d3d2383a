// One tournament. The tab that's open is kept in the address.
import widgets/tabs
import ../../src/account
import ../../src/entries
import ../../src/following
import ./badges { StageBadge }
import ./layout { Layout }
import ./teams_tab { TeamsTab }

table Section | label: Str {
  teams       | "Teams"
}

view TournamentScreen(id: Text, edit tab: Section = :teams) at "/tournaments/{id}" in Layout {
  live coverage = await Server.following.coverage(id)
  live viewer = await Server.account.viewer()
  live changeable = await Server.entries.changeable(id)
  live details = @coverage.lineup.details

  <title>{@details.title}</title>
  <header>
    <hgroup>
      <h1>{@details.title}</h1>
      <p>
        "{@details.group_count} groups of {@details.pot_count}"
        if not @details.notice.is_blank() { " · {@details.notice}" }
      </p>
    </hgroup>
    <StageBadge details={@details} drawn_count={@coverage.balls.size}/>
  </header>
  <tabs.Tabs
    id="sections"
    aria-label="Sections"
    items={Section.all}
    selected={@tab}
    on.select={@tab = value}
  >
    view label(section) { {section.label} }
  </tabs.Tabs>
  <tabs.Panel id="sections" class="stack">
    match @tab {
      :teams => <TeamsTab coverage={@coverage} viewer={@viewer} changeable={@changeable}/>
    }
  </tabs.Panel>
}
