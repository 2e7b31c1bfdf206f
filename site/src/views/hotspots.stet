// Real buttons that lie over the log on the canvas, so that a keyboard and a screen reader can do
// all that a pointer can.
import icons { Icon }
import ../art/layout {
  Area, bench_left, bench_top, plug_area, scene_height, scene_width, spot_area,
}
import ../rules/bed_log { BedLog }
import ../rules/drilling { Hole, hole_count, holes_in_a_row }
import ../rules/knock { spot_count, spots_in_a_row }
import ../state/bench
import ../state/draft
import ../words

pub view DrillSites() {
  for hole in 0..hole_count {
    (x, y) = plug_area(hole).center()
    <Hotspot
      area={Area { x: x - 24.0, y: y - 36.0, width: 48.0, height: 72.0 }}
      class="site"
      aria-label="Hole at {words.position(hole, holes_in_a_row)}"
      aria-pressed={draft.holes.has(Hole(hole))}
      on.click={bench.toggle_hole(hole)}
    />
  }
}

pub view KnockSpots(log: BedLog) {
  for spot in 0..spot_count {
    <Hotspot
      area={spot_area(spot)}
      class="spot"
      aria-label="Knock at {words.position(spot, spots_in_a_row)}"
      data-tip={log.mark_at(spot)
        .map(mark => "{words.date(mark.month)}: {words.knock(mark.knock)}")}
      on.click={bench.knock(spot)}
    />
  }
}

// While a log has mushrooms, pressing anywhere on it picks them.
pub view Crop(count: Int) {
  <Hotspot
    area={Area { x: -20.0, y: -60.0, width: 808.0, height: 272.0 }}
    class="pick"
    on.click={bench.pick()}
  >
    <span><Icon name={icons.hand}/>"Pick {count.with_noun("mushroom", "mushrooms")}"</span>
  </Hotspot>
}

// The area is measured from the log's top left corner.
view Hotspot(area: Area, children: view() = view() {}, ...button) {
  <button
    class="plain"
    style.left="{(bench_left + area.x) / scene_width * 100.0}%"
    style.top="{(bench_top + area.y) / scene_height * 100.0}%"
    style.width="{area.width / scene_width * 100.0}%"
    style.height="{area.height / scene_height * 100.0}%"
    ...
  >
    children()
  </button>
}
