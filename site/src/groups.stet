// The groups, each with a slot for every pot.
import icons { Icon }
import ../../share/labels { group_name, pot_name }
import ../../src/commentary { BallReport }
import ../../src/following { Lineup }
import ./badges { TeamLabel }

pub view Groups(lineup: Lineup, balls: List<BallReport>, own_team_ids: List<Text>) {
  <div class="tiles">
    for group in 0..lineup.details.group_count {
      <div class="group">
        <h2>{group_name(group)}</h2>
        <ol aria-label={group_name(group)}>
          for pot in 0..lineup.details.pot_count {
            if balls.first_where(it => it.group == group and lineup.teams[it.team].pot == pot)
                is some(ball) {
              team = lineup.teams[ball.team]
              <li class.latest={ball.number == balls.size}>
                <TeamLabel lineup={lineup} team={team} is_own={own_team_ids.has(team.id)}/>
              </li>
            } else if lineup.details.has_bye(group, pot) {
              <li class="bye">
                <Icon name={icons.ban}/>"Bye: no team from {pot_name(pot)}"
              </li>
            } else {
              <li class="muted">{pot_name(pot)}</li>
            }
          }
        </ol>
      </div>
    }
  </div>
}
