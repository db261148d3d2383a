// The first screen, which lists the tournaments.
import icons { Icon }
import ../../src/account
import ../../src/following { Summary }
import ./badges { StageBadge }
import ./layout { Layout }

view HomeScreen() at "/" in Layout {
  live tournaments = await Server.following.list()
  live viewer = await Server.account.viewer()

  <Banner/>
  <header>
    <h2>"Tournaments"</h2>
    if @viewer?.is_official == true {
      <a class="button primary" href="/new"><Icon name={icons.plus}/>"New tournament"</a>
    }
  </header>
  if @tournaments.is_empty() {
    <div class="empty">
      <h3>"No tournaments yet"</h3>
      <p>"Once an official has created one, clubs can enter their teams here."</p>
    </div>
  }
  <ul class="tournaments">
    for summary in @tournaments { <TournamentCard summary={summary}/> }
  </ul>
}

view Banner() {
  <div class="pitch banner">
    <h1>"One ball at a time, and no team left stranded"</h1>
    <ol>
      <li>"Club secretaries enter their teams."</li>
      <li>"An official sets the pots, and how many teams from a region may meet."</li>
      <li>
        "Each team that's drawn joins the first group that still allows a complete draw, and you can read why any group was skipped."
      </li>
    </ol>
  </div>
}

view TournamentCard(summary: Summary) {
  live details = summary.details
  live count = if summary.drawn_count > 0 { summary.drawn_count } else { summary.team_count }
  live verb = if summary.drawn_count > 0 { "drawn" } else { "entered" }

  <li class="card">
    <div class="row">
      <h3><a href="/tournaments/{summary.id}">{@details.title}</a></h3>
      <StageBadge
        details={@details}
        team_count={summary.team_count}
        drawn_count={summary.drawn_count}
      />
    </div>
    <p class="muted">{@details.notice}</p>
    <progress aria-label="Teams {@verb}" max={@details.places()} value={@count}></progress>
    <small class="muted">
      "{@details.format()} · {@count} of {@details.places()} teams {@verb}"
    </small>
  </li>
}
