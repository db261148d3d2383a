// The button that an official presses for each ball.
import calls { Seen }
import widgets/dialog
import ../../share/pressing { together_within, too_late }
import ../../src/drawing
import ../../src/following { Lineup }

pub view DrawButton(lineup: Lineup, number: Int, is_disabled: Bool) {
  live decision = calls.deciding_on(lineup)

  // The server only knows when a press arrives, which may be long after it was made. So a press
  // that closely follows a ball from another screen is never sent.
  var may_draw_up_to = number

  task wait_out_the_last_ball {
    restart on number

    await sleep(together_within)
    @may_draw_up_to = number
  }

  fn press(seen: Seen<Lineup>, ball: Int) {
    if ball > @may_draw_up_to { fail calls.invalid(too_late) }
    await Server.drawing.press(seen, ball)
    @may_draw_up_to = max(@may_draw_up_to, ball + 1)
  }

  // This asks for ball 1 even if another official has drawn it while the question was open.
  fn start() {
    is_sure = await dialog.confirm(
      "Start the draw?",
      detail: "The first ball freezes the entries, pots and limits. No ball can be redrawn.",
      accept: "Freeze and draw",
    )
    if is_sure { await press(@decision.seen, 1) }
  }

  <button
    class="gold"
    disabled={is_disabled}
    on.click={
      if number == 1 {
        await start()
      } else {
        // allow(unchecked-edit): the lineup is frozen by now.
        await press(Seen.of(lineup), number)
      }
    }
  >
    "Draw ball {number}"
  </button>
}
