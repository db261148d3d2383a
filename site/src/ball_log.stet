// Every ball so far, newest first, with the reason for each group that it skipped.
import locale
import ../../share/labels { group_name }
import ../../src/commentary { BallReport }
import ../../src/following { Lineup }
import ./badges { RegionBadge }

pub view BallLog(lineup: Lineup, balls: List<BallReport>) {
  <section class="wide">
    <h2>"Ball by ball"</h2>
    if balls.is_empty() {
      <p class="muted">
        "Each ball will be listed here, with the reason for any group that it skips."
      </p>
    }
    <ol>
      for ball in balls.reversed() { <BallEntry lineup={lineup} ball={ball}/> }
    </ol>
  </section>
}

view BallEntry(lineup: Lineup, ball: BallReport) {
  entry = lineup.teams[ball.team].entry

  <li class="logged">
    <a href="/tournaments/{lineup.id}?ball={ball.number}" aria-label="Replay ball {ball.number}">
      "{ball.number}"
    </a>
    <div class="story">
      <div class="row">
        <h3>"{entry.name} → {group_name(ball.group)}"</h3>
        <RegionBadge details={lineup.details} region_id={entry.region_id}/>
        <small class="muted end wide-only">{locale.date_time(ball.drawn_at)}</small>
      </div>
      if ball.skipped.is_empty() { <p>"No group was skipped."</p> }
      for skip in ball.skipped {
        <p class.look-ahead={skip.is_look_ahead}>{skip.reason}</p>
      }
    </div>
  </li>
}
