// The card over the picture, which says what has just happened and what to try next.
import ../advice { advice }
import ../state/bench
import ../state/game
import ../state/motion
import ../state/replay
import ../words

pub view Notice() {
  live news = match bench.work {
    :looking_inside(_, frame, _) => words.caption(frame)
    _ if motion.is_suspenseful => ""
    else => bench.notice
  }

  live nudge = match bench.work {
    :looking_inside(log, _, _) if replay.position < replay.last_position(log) => ""
    :looking_inside(..) =>
      "Black lines are the borders where two fungi met. Press Replay to watch the log’s life."
    :choosing_plugs(..) => "Press the log to choose the holes for your new plugs."
    _ if motion.is_suspenseful => ""
    else => advice(game.current, bench.place)
  }

  <div role="status" class.blank={@news.is_empty() and @nudge.is_empty()}>
    <p class="notice">{@news}</p>
    <p class="advice">{@nudge}</p>
  </div>
}
