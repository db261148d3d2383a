// Small labels that several screens show.
import icons { Icon }
import ../../share/choices { Details }
import ../../src/following { Lineup, PublicTeam }

pub view StageBadge(details: Details, team_count: Int, drawn_count: Int) {
  if team_count < details.places() {
    <span class="badge success">"Entries open"</span>
  } else if drawn_count == 0 {
    <span class="badge warning">"Awaiting the draw"</span>
  } else if details.is_complete_after(drawn_count) {
    <span class="badge">"Draw complete"</span>
  } else {
    <span class="badge danger">"Live"</span>
  }
}

// Each region has the same color wherever it's shown.
pub view RegionBadge(details: Details, region_id: Int) {
  at = details.regions.find_where(region => region.id == region_id) else return

  <span class="badge region hue-{at % 6 + 1}">{details.regions[at].name}</span>
}

pub view TeamLabel(lineup: Lineup, team: PublicTeam, is_own: Bool = false) {
  <span class="team" class.own={is_own}>
    if is_own {
      <span class="star" role="img" aria-label="Your team" title="Your team">
        <Icon name={icons.star}/>
      </span>
    }
    <span class="name">{team.entry.name}</span>
    <RegionBadge details={lineup.details} region_id={team.entry.region_id}/>
  </span>
}
