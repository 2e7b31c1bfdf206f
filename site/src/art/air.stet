// Whatever is falling or drifting through the wood.
import browser
import ../rules/calendar { Season, Sky, Weather }
import ../rules/luck { Luck }
import ./brush { Pen, hex, line, oval, white }
import ./forest { palette_of }
import ./layout { scene_height, scene_width }

// The speed is in the picture's units a second.
table Drift | count: Int | speed: F64 | sway: F64 {
  rain      | 70         | 620.0      | 0.0
  snow      | 130        | 46.0       | 18.0
  flurry    | 24         | 30.0       | 22.0
  leaves    | 14         | 44.0       | 46.0
  motes     | 30         | 7.0        | 26.0
}

table drift_in(season: Season, sky: Sky) -> Drift {
  :winter | :wet => :snow
  :winter | _    => :flurry
  _       | :wet => :rain
  :autumn | _    => :leaves
  _       | _    => :motes
}

// Each speck's place is worked out from the time, so there's no state to keep.
pub fn draw_air(pen: Pen, weather: Weather, seconds: F64) {
  drift = drift_in(weather.time.season, weather.sky)
  colors = palette_of(weather.time.season)
  for index in 0..drift.count {
    speck = Luck { seed: 12 }.about(index)
    nearness = speck.about(0).between(0.5, 1.3)
    swing = (seconds * nearness + F64(index)).sin()
    fallen = speck.about(1).between(0.0, 1000.0) + seconds * drift.speed * nearness
    (x, y) =
      (speck.between(0.0, scene_width) + swing * drift.sway, fallen % (scene_height + 40.0) - 20.0)
    match drift {
      :rain => line(pen, (x, y), (x, y + 20.0 * nearness), 1.1, white.faded(0.26 * nearness))
      :snow | :flurry => oval(pen, x, y, 2.2 * nearness, 2.2 * nearness, white.faded(0.85))
      :leaves => {
        color = colors.dark_leaf.mixed(colors.light_leaf, speck.about(2).fraction())
        oval(pen, x, y, 8.0 * nearness, 3.6 * nearness, color, tilt: swing)
      }
      :motes =>
        oval(pen, x, y, 1.8 * nearness, 1.8 * nearness, hex(0xfffbd6).faded(0.4 + swing * 0.3))
    }
  }
}
