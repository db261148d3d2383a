// The button that an official presses for each ball.
import calls { Seen }
import widgets/dialog
import ../../share/pressing { together_within, too_late }
import ../../src/drawing
import ../../src/following { Lineup }
import ./unsaved_conditions

// The server only knows when a press arrives, which may be long after it was made. So this screen
// only sends one if it drew the last ball itself, or has shown that ball for three seconds. This
// has the latest ball that it may press for in each tournament, and outlasts a look at another tab.
var may_draw_up_to = Map<Text, Int>()

fn may_draw(id: Str, ball: Int) -> Bool { ball <= (@may_draw_up_to.get(id) else 1) }

fn allow(id: Str, ball: Int) {
  if not may_draw(id, ball) { @may_draw_up_to[id] = ball }
}

const just_opened =
  "This screen has just opened the draw, so your press drew nothing. Press again in three seconds."

pub view DrawButton(lineup: Lineup, number: Int, is_disabled: Bool) {
  live decision = calls.deciding_on(lineup)
  var number_at_opening = number

  task wait_out_the_last_ball {
    restart on number

    await sleep(together_within)
    allow(lineup.id, number)
  }

  fn press(seen: Seen<Lineup>, ball: Int) {
    if not may_draw(lineup.id, ball) {
      fail calls.invalid(if ball == @number_at_opening { just_opened } else { too_late })
    }

    await Server.drawing.press(seen, ball)
    allow(lineup.id, ball + 1)
  }

  // This asks for ball 1 even if another official has drawn it while the question was open.
  fn start() {
    is_sure = await dialog.confirm(
      "Start the draw?",
      detail: "The first ball freezes the entries, pots and limits. No ball can be redrawn.",
      accept: "Freeze and draw",
    )

    // Another tab may have changed the conditions meanwhile. The Draw tab then says so.
    if is_sure and not unsaved_conditions.exist(lineup.id) { await press(@decision.seen, 1) }
  }

  <button
    class="gold"
    disabled={is_disabled}
    on.click={
      if number == 1 {
        await start()
      } else {
        // allow(unchecked-edit): the lineup is frozen by now.
        await press(Seen.of(lineup), number)
      }
    }
  >
    "Draw ball {number}"
  </button>
}
