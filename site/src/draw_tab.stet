// The draw as everyone watches it.
import ../../src/following { Coverage }
import ./checklist { Checklist }
import ./draw_button { DrawButton }
import ./groups { Groups }
import ./stage { Stage }

pub view DrawTab(coverage: Coverage, may_draw: Bool, own_team_ids: List<Text>) {
  live lineup = coverage.lineup
  live balls = coverage.balls
  live can_go_on = coverage.obstacles.is_empty() and @balls.size < @lineup.teams.size

  <Stage lineup={@lineup} ball={@balls.last()} is_ready={coverage.obstacles.is_empty()}>
    if may_draw and @can_go_on { <DrawButton lineup={@lineup} number={@balls.size + 1}/> }
  </Stage>
  if @balls.is_empty() { <Checklist obstacles={coverage.obstacles}/> }
  <Groups lineup={@lineup} balls={@balls} own_team_ids={own_team_ids}/>
}
