// How long this screen waits before it sends a press. The server only knows when a press arrives,
// which may be long after it was made. So a screen only presses for a ball if it drew the one
// before itself, or has shown that one for three seconds.
import calls
import ../../share/pressing { together_within, too_late }

// For each tournament, the latest ball whose wait is over. It outlasts a look at another tab.
var waited_for = Map<Text, Int>()

// The ball that was next when the button appeared. It only decides how a refusal is worded.
var next_at_opening: Int? = none

const just_opened =
  "This screen has just opened the draw, so your press drew nothing. Press again in three seconds."

// Draws nothing. It goes beside the button, and ends each ball's wait after three seconds.
pub view Timer(id: Str, next_ball: Int) {
  task note_the_opening { @next_at_opening = next_ball }

  task wait_out_the_last_ball {
    restart on next_ball

    await sleep(together_within)
    end_wait(id, next_ball)
  }
}

pub fn check_is_over(id: Str, ball: Int) {
  if is_over(id, ball) { return }
  fail calls.invalid(if ball == @next_at_opening { just_opened } else { too_late })
}

// Nobody waits after a ball that their own screen drew.
pub fn note_own_ball(id: Str, ball: Int) { end_wait(id, ball + 1) }

// The first ball has none before it to wait out.
fn is_over(id: Str, ball: Int) -> Bool {
  ball == 1 or (@waited_for.get(id) is some(latest) and ball <= latest)
}

// A slow reply may come after a later ball's wait has ended, and mustn't bring that back.
fn end_wait(id: Str, ball: Int) {
  if not is_over(id, ball) { @waited_for[id] = ball }
}
