// The top of the draw, where each ball is revealed.
import ../../share/labels { group_letter, group_name, pot_name }
import ../../src/commentary { BallReport }
import ../../src/following { Lineup }

// The children are the buttons. They go in the top row, where a long explanation can't move them.
pub view Stage(
  lineup: Lineup,
  ball: BallReport?,
  is_ready: Bool,
  is_complete: Bool,
  is_replay: Bool,
  children: view(),
) {
  live places = lineup.details.places()

  <div class="pitch stage">
    <div class="top">
      <p class="progress">
        match ball {
          none => "Before the draw"
          some(shown) if is_replay => "Replay: ball {shown.number} of {@places}"
          some(_) if is_complete => "The draw is complete"
          some(shown) => "Ball {shown.number} of {@places}"
        }
      </p>
      <div class="row buttons">children()</div>
    </div>
    <div aria-live="polite">
      if ball is some(shown) {
        <Reveal key={shown.number} lineup={lineup} ball={shown}/>
      } else {
        <Waiting lineup={lineup} is_ready={is_ready}/>
      }
    </div>
  </div>
}

view Waiting(lineup: Lineup, is_ready: Bool) {
  live places_left = lineup.details.places() - lineup.teams.size

  <div class="drawn">
    <span class="ball" aria-hidden="true">"?"</span>
    <div class="words">
      if is_ready {
        <h2>"Ready for the first ball"</h2>
        <p>"Each team will appear here as it's drawn."</p>
      } else if @places_left > 0 {
        <h2>"{@places_left.with_noun("place", "places")} left"</h2>
        <p><a class="button gold" href="/tournaments/{lineup.id}?tab=teams">"Enter a team"</a></p>
      } else {
        <h2>"Not ready yet"</h2>
        <p>"An official has to settle the points below."</p>
      }
    </div>
  </div>
}

view Reveal(lineup: Lineup, ball: BallReport) {
  team = lineup.teams[ball.team]
  region = lineup.details.region(team.entry.region_id) else return
  pot = team.pot else return

  <div class="reveal">
    <div class="drawn">
      <span class="ball" aria-hidden="true">"{ball.number}"</span>
      <div class="words">
        <h2>{team.entry.name}</h2>
        <p>"{region.name} · {pot_name(pot)}"</p>
      </div>
    </div>
    <ol class="route">
      for skip in ball.skipped {
        <li class.look-ahead={skip.is_look_ahead}>
          <span class="letter" aria-hidden="true">{group_letter(skip.group)}</span>
          <p>{skip.reason}</p>
        </li>
      }
      <li class="arrival">
        <span class="letter" aria-hidden="true">{group_letter(ball.group)}</span>
        <p>"Goes to {group_name(ball.group)}"</p>
      </li>
    </ol>
  </div>
}
