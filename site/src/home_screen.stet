// The first screen, which lists the tournaments.
import ../../src/following { Summary }
import ./layout { Layout }

view HomeScreen() at "/" in Layout {
  live tournaments = await Server.following.list()

  <h1>"Tournaments"</h1>
  if @tournaments.is_empty() {
    <div class="empty"><h3>"No tournaments yet"</h3></div>
  }
  <ul class="tournaments">
    for summary in @tournaments { <TournamentCard summary={summary}/> }
  </ul>
}

view TournamentCard(summary: Summary) { <li class="card">{summary.details.title}</li> }
