// Whether the draw can start, and if not, why.
import icons { Icon }
import ../../src/readiness { Obstacle }

// `has_unsaved` says that it stands beside conditions that have been changed and not saved.
pub view Checklist(obstacles: List<Obstacle>, has_unsaved: Bool = false) {
  live which = if has_unsaved { "the saved" } else { "these" }

  <div class="stack checklist" role="status">
    if has_unsaved {
      <p class="alert warning">
        <Icon name={icons.triangle_alert}/>
        "This check is of the saved conditions. Save your changes to check them."
      </p>
    }
    if obstacles.is_empty() {
      <p class="alert success">
        <Icon name={icons.circle_check}/>
        "A complete draw is possible with {@which} pots and limits."
      </p>
    }
    for obstacle in obstacles key obstacle.text {
      <p class="alert" class.danger={obstacle.is_conflict}>
        <Icon name={if obstacle.is_conflict { icons.triangle_alert } else { icons.hourglass }}/>
        {obstacle.text}
      </p>
    }
  </div>
}
