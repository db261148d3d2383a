// The button that an official presses for each ball.
import calls
import widgets/dialog
import ../../src/drawing
import ../../src/following { Lineup }

pub view DrawButton(lineup: Lineup, number: Int, is_disabled: Bool) {
  live decision = calls.deciding_on(lineup)

  // This asks for ball 1 even if another official has drawn it while the question was open.
  fn start() {
    is_sure = await dialog.confirm(
      "Start the draw?",
      detail: "The first ball freezes the entries, pots and limits. No ball can be redrawn.",
      accept: "Freeze and draw",
    )
    if is_sure { await Server.drawing.press(@decision.seen, 1) }
  }

  <button
    class="gold"
    disabled={is_disabled}
    on.click={
      if number == 1 {
        await start()
      } else {
        // allow(unchecked-edit): the lineup is frozen by now.
        await Server.drawing.press(calls.Seen.of(lineup), number)
      }
    }
  >
    "Draw ball {number}"
  </button>
}
