// The picture of the yard. It's three canvases, one over another, so that each is painted only when
// its own part changes.
import browser
import ../art/air { draw_air }
import ../art/brush { Pen }
import ../art/forest { draw_forest }
import ../art/layout { scene_height, scene_width }
import ../art/mushrooms { draw_basket }
import ../art/portraits { forget_portraits }
import ../art/split_log { draw_split_log }
import ../art/stack { draw_stack }
import ../art/workbench { draw_log_on_bench, draw_log_to_drill, draw_log_to_plug }
import ../state/bench
import ../state/draft
import ../state/game
import ../state/inside
import ../state/motion
import ../state/screen
import ../words
import ./hotspots { Crop, DrillSites, KnockSpots, StackedLogs }

pub view Stage() {
  var restorations = 0

  // When the browser resets its graphics, it gives each canvas back blank, in its own time.
  fn repaint_when_restored(canvas: HTMLCanvasElement) {
    canvas.on_contextrestored(_ => {
      forget_portraits()
      @restorations += 1
    })
  }

  task paint_yard {
    restart on game.revision, bench.place, @restorations

    await next_draw()
    pen = blank_pen("canvas#yard") else return
    draw_forest(pen, game.current.weather())
    draw_stack(pen, game.current, bench.place)
    draw_basket(pen, game.current.grams_picked())
  }

  task paint_bench {
    restart on game.revision,
      bench.place,
      draft.timber,
      draft.holes,
      draft.extra_holes,
      motion.current,
      inside.index,
      inside.position,
      screen.is_phone,
      @restorations

    await next_draw()
    pen = blank_pen("canvas#bench") else return
    if inside.log is some(log) and inside.frame is some(frame) {
      return draw_split_log(pen, log, frame, motion.current)
    }

    match bench.log {
      some(log) if draft.extra_holes is some(holes) => draw_log_to_plug(pen, log, holes)
      some(log) => draw_log_on_bench(pen, log, motion.current)
      none if game.current.is_over() => {}
      none => draw_log_to_drill(pen, draft.timber, draft.holes)
    }
  }

  task paint_air {
    loop {
      await motion.until_welcome()
      milliseconds = await Window.next_frame()
      pen = blank_pen("canvas#air") else return
      if motion.is_welcome() { draw_air(pen, game.current.weather(), milliseconds / 1000.0) }
    }
  }

  <div class="stage" id="stage">
    <div class="picture">
      <canvas
        id="yard"
        width="1920"
        height="1200"
        aria-hidden="true"
        on.mount={repaint_when_restored(element)}
      ></canvas>
      <canvas id="air" width="960" height="600" aria-hidden="true"></canvas>
      <canvas
        id="bench"
        width="1920"
        height="1200"
        role="img"
        aria-label={
          if inside.index is none { "Log {bench.place + 1}, on the bench" } else { "A split log" }
        }
        on.mount={repaint_when_restored(element)}
      ></canvas>
      if inside.index is none { <StackedLogs/> }
      match bench.log {
        _ if inside.index is not none => {}
        none if game.current.is_over() => {}
        none => <DrillSites/>
        some(log) if draft.extra_holes is not none => <DrillSites plugged={log.plugs()}/>
        some(_) if motion.is_suspenseful or motion.is_picking => {}
        some(log) if log.mushrooms.is_empty() => <KnockSpots log={log}/>
        some(log) => <Crop count={log.mushrooms.size}/>
      }
    </div>
    if inside.index is none and bench.log is some(log) { <p id="age">{words.age(log)}</p> }
  </div>
}

// Wipes a canvas, and returns a pen that draws on it in the picture's units.
fn blank_pen(selector: Literal) -> Pen? {
  canvas = try (try document.query_selector(selector)).as<HTMLCanvasElement>()
  pen = try canvas.get_context("2d")
  pen.reset()
  pen.scale(F64(canvas.width) / scene_width, F64(canvas.height) / scene_height)
  pen
}
