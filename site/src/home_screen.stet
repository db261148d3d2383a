// The first screen, which lists the tournaments.
import icons { Icon }
import ../../src/following { Summary }
import ./layout { Layout }
import ../../src/account

view HomeScreen() at "/" in Layout {
  live tournaments = await Server.following.list()
  live viewer = await Server.account.viewer()

  <header>
    <h2>"Tournaments"</h2>
    if @viewer?.is_official == true {
      <a class="button primary" href="/new"><Icon name={icons.plus}/>"New tournament"</a>
    }
  </header>
  if @tournaments.is_empty() {
    <div class="empty"><h3>"No tournaments yet"</h3></div>
  }
  <ul class="tournaments">
    for summary in @tournaments { <TournamentCard summary={summary}/> }
  </ul>
}

view TournamentCard(summary: Summary) { <li class="card">{summary.details.title}</li> }
