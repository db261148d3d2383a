// The draw as everyone watches it, either as it stands or as it stood after an earlier ball.
import browser { File }
import icons { Icon }
import ../../src/following { Coverage }
import ../../src/spreadsheet
import ./ball_log { BallLog }
import ./checklist { Checklist }
import ./draw_button { DrawButton }
import ./groups { Groups }
import ./pots_and_limits { Limits, WaitingTeams }
import ./stage { Stage }
import ./unsaved_conditions

pub view DrawTab(
  coverage: Coverage,
  edit replayed: Int?,
  is_official: Bool,
  own_team_ids: List<Text>,
) {
  live lineup = coverage.lineup
  live drawn_count = coverage.balls.size
  live is_complete = @lineup.details.is_complete_after(@drawn_count)
  live is_ready = coverage.obstacles.is_empty()
  live is_held_up = @drawn_count == 0 and unsaved_conditions.exist(@lineup.id)

  // The number comes from the address, so it may be anything.
  live is_replay = @replayed is some(number) and 1 <= number <= @drawn_count
  live balls = coverage.balls.filter(ball => not @is_replay or ball.number <= (@replayed else 0))

  <Stage
    lineup={@lineup}
    ball={@balls.last()}
    is_ready={@is_ready}
    is_complete={@is_complete}
    is_replay={@is_replay}
  >
    if @is_complete { <DownloadButton id={@lineup.id}/> }
    if @is_replay {
      // On a phone, these wrap to a new line together.
      <div class="row replay">
        <ReplayButtons number={@balls.size} last={@drawn_count} on.choose={@replayed = value}/>
      </div>
    } else if @is_complete {
      <button class="chalk" on.click={@replayed = 1}>
        <Icon name={icons.play}/>"Replay the draw"
      </button>
    }

    // It keeps its place during a replay, so that a second click on Stop can't land on it.
    if is_official and @is_ready and not @is_complete {
      <DrawButton
        lineup={@lineup}
        number={@drawn_count + 1}
        is_disabled={@is_replay or @is_held_up}
      />
      if @is_held_up { <unsaved_conditions.Notice id={@lineup.id}/> }
    }
  </Stage>
  if @balls.is_empty() { <Checklist obstacles={coverage.obstacles}/> }
  <Groups lineup={@lineup} balls={@balls} own_team_ids={own_team_ids}/>
  <WaitingTeams lineup={@lineup} balls={@balls} own_team_ids={own_team_ids}/>
  <div class="columns">
    <BallLog lineup={@lineup} balls={@balls}/>
    <Limits lineup={@lineup}/>
  </div>
}

view DownloadButton(id: Str) {
  fn save_file() {
    sheet = await Server.spreadsheet.download(id)
    Files.download(File([sheet.text], sheet.file_name, type: "text/csv"))
  }

  <button class="chalk" on.click={await save_file()}>
    <Icon name={icons.download}/>"Download the groups"
  </button>
}

view ReplayButtons(number: Int, last: Int, on.choose: Int?) {
  <button
    class="chalk icon"
    aria-label="Previous ball"
    disabled={number == 1}
    on.click={on.choose(number - 1)}
  >
    <Icon name={icons.chevron_left}/>
  </button>
  <button
    class="chalk icon"
    aria-label="Next ball"
    disabled={number == last}
    on.click={on.choose(number + 1)}
  >
    <Icon name={icons.chevron_right}/>
  </button>
  <button class="chalk" on.click={on.choose(none)}>"Stop replay"</button>
}
