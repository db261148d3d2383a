// Puts each ball's skipped groups into words.
import ../share/labels { group_letter, group_name, pot_name }
import ./placement { Skip }
import ./tournament { Ball, Team, Tournament }

pub data SkippedGroup { key group: Int, is_look_ahead: Bool, reason: Text }

// `number` counts the balls from 1, and `team` is a position in the lineup.
pub data BallReport {
  key number: Int,
  team: Int,
  group: Int,
  skipped: List<SkippedGroup>,
  drawn_at: Moment,
}

// There's one report for each ball, in order.
pub spec fn are_faithful(shown: [BallReport], balls: [Ball]) -> Bool {
  shown.size == balls.size
    and every at, report in shown { report.number == at + 1 and tells_of(report, balls[at]) }
}

// Of the wording, this only says that each reason begins with its group's name.
spec fn tells_of(report: BallReport, ball: Ball) -> Bool {
  report.team == ball.team
    and report.group == ball.placement.group
    and report.drawn_at == ball.drawn_at
    and report.skipped.size == ball.placement.skips.size
    and every group, skipped in report.skipped {
      skipped.group == group
        and skipped.is_look_ahead == (ball.placement.skips[group] is :dead_end(_))
        and skipped.reason.starts_with(group_name(group))
    }
}

pub fn reports(cup: Tournament) -> List<BallReport> {
  claim are_faithful(result, cup.balls)

  List.filled_by(cup.balls.size, at => report_on_last(as_it_stood(cup, at + 1)))
}

fn as_it_stood(cup: Tournament, ball_count: Int) -> Tournament {
  Tournament { ..cup, balls: cup.balls[..ball_count] }
}

fn report_on_last(cup: Tournament) -> BallReport {
  claim result.number == cup.balls.size
    and cup.balls.last() is some(last)
    and tells_of(result, last)

  ball = cup.balls[cup.balls.size - 1]
  var skipped = List<SkippedGroup>()
  for group, skip in ball.placement.skips {
    reason = "{group_name(group)} {explain(cup, cup.teams[ball.team], group, skip)}"
    skipped.push(SkippedGroup { group, is_look_ahead: skip is :dead_end(_), reason })
  }

  BallReport {
    number: cup.balls.size,
    team: ball.team,
    group: ball.placement.group,
    skipped,
    drawn_at: ball.drawn_at,
  }
}

fn explain(cup: Tournament, drawn: Team, group: Int, skip: Skip) -> Text {
  members =
    cup.balls.filter(ball => ball.placement.group == group).map(ball => cup.teams[ball.team])
  match skip {
    :bye => "has a bye in {pot_of(drawn)}."
    :pot_taken => {
      "already has {names_of(members.filter(team => team.pot == drawn.pot))} from {pot_of(drawn)}."
    }
    :region_full => {
      region = cup.region_of(drawn)
      neighbors = members.filter(team => team.entry.region_id == region.id)
      "already has {names_of(neighbors)} from {region.name}, whose limit is {region.limit}."
    }
    :dead_end(stranded) => "has room, but that would leave {what_is_left(cup, group, stranded)}"
  }
}

// Says where the stranded teams could have gone, had the last ball's team taken this group.
fn what_is_left(cup: Tournament, group: Int, stranded: [Int]) -> Text {
  tried = cup.board().placing(cup.balls[cup.balls.size - 1].team, group)
  var teams_by_choices = Map<List<Int>, List<Text>>()
  for at in stranded {
    team = cup.teams[at]
    choices = List
      .filled_by(tried.group_count, other => Int(other))
      .filter(other => tried.has_room(at, other))
    teams_by_choices.get_or_insert(choices, [])
      .push("{team.entry.name} ({cup.region_of(team).name}, {pot_of(team)})")
  }

  clauses = teams_by_choices.map((choices, teams) => "{only(choices)} for {listed(teams)}")
  ending: Str = match stranded.size {
    1 => ""
    2 => " They couldn't both fit."
    else => " They couldn't all fit."
  }

  "{clauses.join(", and ")}.{ending}"
}

fn only(groups: [Int]) -> Text {
  match groups {
    [] => "no group"
    [group] => "only {group_name(group)}"
    else => "only Groups {listed(groups.map(group_letter))}"
  }
}

fn pot_of(team: Team) -> Text {
  pot_name(team.pot else panic("every team in a draw has a pot"))
}

fn names_of(teams: [Team]) -> Text { listed(teams.map(team => Text(team.entry.name))) }

fn listed(items: [Text]) -> Text {
  if items.size < 2 { return items.join("") }
  "{items[..items.size - 1].join(", ")} and {items[items.size - 1]}"
}
