// The button that an official presses for each ball.
import calls { Seen }
import widgets/dialog
import ../../src/drawing
import ../../src/following { Lineup }
import ./press_wait
import ./unsaved_conditions

pub view DrawButton(lineup: Lineup, number: Int, is_disabled: Bool) {
  live decision = calls.deciding_on(lineup)

  fn press(seen: Seen<Lineup>, ball: Int) {
    press_wait.check_is_over(lineup.id, ball)
    await Server.drawing.press(seen, ball)
    press_wait.note_own_ball(lineup.id, ball)
  }

  // This asks for ball 1 even if another official has drawn it while the question was open.
  fn start() {
    is_sure = await dialog.confirm(
      "Start the draw?",
      detail: "The first ball freezes the entries, pots and limits. No ball can be redrawn.",
      accept: "Freeze and draw",
    )

    // Another tab may have changed the conditions meanwhile. The Draw tab then says so.
    if is_sure and not unsaved_conditions.exist(lineup.id) { await press(@decision.seen, 1) }
  }

  <press_wait.Timer id={lineup.id} next_ball={number}/>
  <button
    class="gold"
    disabled={is_disabled}
    on.click={
      if number == 1 {
        await start()
      } else {
        // allow(unchecked-edit): the lineup is frozen by now.
        await press(Seen.of(lineup), number)
      }
    }
  >
    "Draw ball {number}"
  </button>
}
