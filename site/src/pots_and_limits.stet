// What the draw works from: the teams that are left in the pots, and the regions' limits.
import ../../share/labels { pot_name }
import ../../src/commentary { BallReport }
import ../../src/following { Lineup }
import ./badges { RegionBadge, TeamLabel }

pub view WaitingTeams(lineup: Lineup, balls: List<BallReport>, own_team_ids: List<Text>) {
  live drawn_ids = balls.map(ball => lineup.teams[ball.team].id)
  live waiting = lineup.teams.filter(team => team.pot is not none and not @drawn_ids.has(team.id))

  if @waiting.is_empty() { return }
  <section class="waiting">
    <h2>"Still in the pots"</h2>
    <div class="tiles">
      for pot in 0..lineup.details.pot_count {
        teams = @waiting.filter(team => team.pot == pot)
        <div class="bowl" role="group" aria-label={pot_name(pot)}>
          <h3>{pot_name(pot)}</h3>
          if teams.is_empty() { <p class="muted">"Empty"</p> }
          for team in teams {
            <TeamLabel lineup={lineup} team={team} is_own={own_team_ids.has(team.id)}/>
          }
        </div>
      }
    </div>
  </section>
}

pub view Limits(lineup: Lineup) {
  <section>
    <h2>"Regional limits"</h2>
    <ul class="list limits">
      for region in lineup.details.regions {
        count = lineup.teams.count(team => team.entry.region_id == region.id)
        <li>
          <div><RegionBadge details={lineup.details} region_id={region.id}/></div>
          <span class="limit">
            "{count.with_noun("team", "teams")}, at most {region.limit} in a group"
          </span>
        </li>
      }
    </ul>
    <p class="muted">
      "The pots are emptied in order, and each team joins the first group that still allows a complete draw. "
      "So a group with room is skipped if taking it would strand a later team. Those skips are shown in gold."
    </p>
  </section>
}
