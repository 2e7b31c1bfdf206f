// The card over the picture, which says what has just happened and what to try next.
import ../advice { advice }
import ../state/bench
import ../state/draft
import ../state/game
import ../state/inside
import ../state/motion
import ../words

pub view Notice() {
  live news = match inside.frame {
    some(frame) => words.caption(frame)
    none if motion.is_suspenseful => ""
    none => bench.notice
  }

  live nudge = match inside.frame {
    some(_) if inside.position == inside.last_position =>
      "Black lines are the borders where two fungi met. Press Replay to watch the log’s life."
    none if draft.extra_holes is not none => "Press the log to choose the holes for your new plugs."
    none if not motion.is_suspenseful => advice(game.current, bench.place)
    else => ""
  }

  <div role="status" class.blank={@news.is_empty() and @nudge.is_empty()}>
    <p class="notice">{@news}</p>
    <p class="advice">{@nudge}</p>
  </div>
}
