// Whether the draw can start, and if not, why.
import icons { Icon }
import ../../src/readiness { Obstacle }

pub view Checklist(obstacles: List<Obstacle>) {
  <div class="stack checklist" role="status">
    if obstacles.is_empty() {
      <p class="alert success">
        <Icon name={icons.circle_check}/>"A complete draw is possible with these pots and limits."
      </p>
    }
    for obstacle in obstacles key obstacle.text {
      <p class="alert" class.danger={obstacle.is_conflict}>
        <Icon name={if obstacle.is_conflict { icons.triangle_alert } else { icons.hourglass }}/>
        {obstacle.text}
      </p>
    }
  </div>
}
