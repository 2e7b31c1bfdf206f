// Real buttons that lie over the log on the canvas, so that a keyboard and a screen reader can do
// all that a pointer can.
import icons { Icon }
import ../art/layout {
  Area, bench_left, bench_top, plug_area, scene_height, scene_width, spot_area,
}
import ../art/stack { pose_of, stacked_girth, stacked_length }
import ../rules/bed_log { BedLog }
import ../rules/drilling { Hole, hole_count, holes_in_a_row }
import ../rules/knock { Spot, spot_count, spots_in_a_row }
import ../rules/yard { place_count }
import ../state/bench
import ../state/game
import ../state/motion
import ../words

pub view DrillSites(chosen: [Hole], plugged: [Hole] = []) {
  for hole in 0..hole_count {
    (x, y) = plug_area(hole).center()
    <Hotspot
      area={Area { x: x - 24.0, y: y - 36.0, width: 48.0, height: 72.0 }}
      class="site"
      aria-label="Hole at {words.position(hole, holes_in_a_row)}"
      aria-pressed={chosen.has(Hole(hole))}
      disabled={plugged.has(Hole(hole))}
      on.click={bench.toggle_hole(hole)}
    />
  }
}

// The bark takes no presses while a crop is on its way up, or on its way to the basket.
pub view Bark(log: BedLog) {
  if motion.is_suspenseful or motion.is_picking { return }
  if log.mushrooms.is_empty() {
    <KnockSpots log={log}/>
  } else {
    <Crop count={log.mushrooms.size}/>
  }
}

view KnockSpots(log: BedLog) {
  for spot in 0..spot_count {
    <Hotspot
      area={spot_area(spot)}
      class="spot"
      aria-label="Knock at {words.position(spot, spots_in_a_row)}"
      data-tip={reminder(log, spot)}
      on.click={bench.knock(spot)}
    />
  }
}

// Says when a faded mark was made.
fn reminder(log: BedLog, spot: Spot) -> Text? {
  mark = try log.mark_at(spot)
  if mark.month == log.month { none } else { "{words.date(mark.month)}: {words.knock(mark.knock)}" }
}

// While a log has mushrooms, pressing anywhere on it picks them.
view Crop(count: Int) {
  <Hotspot
    area={Area { x: -20.0, y: -60.0, width: 808.0, height: 272.0 }}
    class="pick"
    on.click={bench.pick()}
  >
    <span><Icon name={icons.hand}/>"Pick {count.with_noun("mushroom", "mushrooms")}"</span>
  </Hotspot>
}

// These do the same as the tabs, so they're only for a pointer.
pub view StackedLogs() {
  for place in 0..place_count {
    pose = pose_of(place, game.current.stacking)
    (x, y) = (pose.x - stacked_length / 2.0 - bench_left, pose.y - stacked_girth / 2.0 - bench_top)
    <Hotspot
      area={Area { x, y, width: stacked_length, height: stacked_girth }}
      id="stacked-{place + 1}"
      class="spot"
      style.rotate="{pose.angle.to_degrees()}deg"
      aria-label="Place {place + 1}"
      tabindex="-1"
      aria-hidden="true"
      on.click={bench.choose(place)}
    />
  }
}

// The area is measured from the top left corner of the log on the bench.
view Hotspot(area: Area, children: view() = view() {}, ...button) {
  <button
    class="plain"
    style.left="{(bench_left + area.x) / scene_width * 100.0}%"
    style.top="{(bench_top + area.y) / scene_height * 100.0}%"
    style.width="{area.width / scene_width * 100.0}%"
    style.height="{area.height / scene_height * 100.0}%"
    ...
  >
    children()
  </button>
}
