// The picture of the yard. It's three canvases, one over another, so that each is painted only when
// its own part changes.
import browser
import ../art/air { draw_air }
import ../art/brush { Pen }
import ../art/forest { draw_forest }
import ../art/layout { scene_height, scene_width }
import ../art/mushrooms { draw_basket }
import ../art/portraits { forget_portraits }
import ../art/split_log { draw_split_log }
import ../art/stack { draw_stack }
import ../art/workbench { draw_log_on_bench, draw_log_to_drill, draw_log_to_plug }
import ../state/bench
import ../state/draft
import ../state/game
import ../state/motion
import ../state/screen
import ../words
import ./hotspots { Bark, DrillSites, StackedLogs }

pub view Stage() {
  var restorations = 0
  live is_split = bench.work is :looking_inside(..)

  // When the browser resets its graphics, it gives each canvas back blank, in its own time.
  fn repaint_when_restored(canvas: HTMLCanvasElement) {
    canvas.on_contextrestored(_ => {
      forget_portraits()
      @restorations += 1
    })
  }

  task paint_yard {
    restart on game.revision, bench.place, @restorations

    await next_draw()
    pen = blank_pen("canvas#yard") else return
    draw_forest(pen, game.current.weather())
    draw_stack(pen, game.current, bench.place)
    draw_basket(pen, game.current.grams_picked())
  }

  task paint_bench {
    restart on bench.work, draft.timber, draft.holes, motion.current, screen.is_phone, @restorations

    await next_draw()
    pen = blank_pen("canvas#bench") else return
    match bench.work {
      :tending(log) | :finished(some(log)) => draw_log_on_bench(pen, log, motion.current)
      :drilling => draw_log_to_drill(pen, draft.timber, draft.holes)
      :choosing_plugs(log, holes) => draw_log_to_plug(pen, log, holes)
      :looking_inside(log, frame, _) => draw_split_log(pen, log, frame, motion.current)
      :finished(none) => {}
    }
  }

  task paint_air {
    loop {
      await motion.until_welcome()
      milliseconds = await Window.next_frame()
      pen = blank_pen("canvas#air") else return
      if motion.is_welcome() { draw_air(pen, game.current.weather(), milliseconds / 1000.0) }
    }
  }

  <div class="stage" id="stage">
    <div class="picture">
      <canvas
        id="yard"
        width="1920"
        height="1200"
        aria-hidden="true"
        on.mount={repaint_when_restored(element)}
      ></canvas>
      <canvas id="air" width="960" height="600" aria-hidden="true"></canvas>
      <canvas
        id="bench"
        width="1920"
        height="1200"
        role="img"
        aria-label={if @is_split { "A split log" } else { "Log {bench.place + 1}, on the bench" }}
        on.mount={repaint_when_restored(element)}
      ></canvas>
      if not @is_split { <StackedLogs/> }
      match bench.work {
        :tending(log) | :finished(some(log)) => <Bark log={log}/>
        :drilling => <DrillSites chosen={draft.holes}/>
        :choosing_plugs(log, holes) => <DrillSites chosen={holes} plugged={log.plugs()}/>
        :looking_inside(..) | :finished(none) => {}
      }
    </div>
    if not @is_split and bench.log is some(log) { <p id="age">{words.age(log)}</p> }
  </div>
}

// Wipes a canvas, and returns a pen that draws on it in the picture's units.
fn blank_pen(selector: Literal) -> Pen? {
  canvas = try (try document.query_selector(selector)).as<HTMLCanvasElement>()
  pen = try canvas.get_context("2d")
  pen.reset()
  pen.scale(F64(canvas.width) / scene_width, F64(canvas.height) / scene_height)
  pen
}
