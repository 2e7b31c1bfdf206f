// The card over the picture, which says what has just happened and what to try next.
import ../advice { about_borders, advice, choose_holes }
import ../state/bench
import ../state/game
import ../state/motion
import ../state/replay
import ../words

pub view Notice() {
  live news = match bench.work {
    :looking_inside(_, frame, _) => words.caption(frame)
    _ if motion.is_suspenseful => ""
    else => bench.notice
  }

  live nudge = match bench.work {
    :looking_inside(log, _, _) if replay.position < replay.last_position(log) => ""
    :looking_inside(..) => about_borders
    :choosing_plugs(..) => choose_holes
    _ if motion.is_suspenseful => ""
    else => advice(game.current, bench.place)
  }

  <div role="status" class.blank={@news.is_empty() and @nudge.is_empty()}>
    <p class="notice">{@news}</p>
    <p class="advice">{@nudge}</p>
  </div>
}
