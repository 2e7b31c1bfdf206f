// All that can be learned from a log, and done to it.
import ../rules/bed_log { BedLog }
import ../rules/fruiting { enough_food }
import ../rules/knock { Voice, food_per_dot }

const enough_dots = enough_food / food_per_dot

// The gauge of food is full at this many dots.
const gauge_dots = 3 * enough_dots

pub view LogPanel(log: BedLog) {
  <section class="panel">
    <Knocking log={log}/>
  </section>
}

view Knocking(log: BedLog) {
  <div class="step">
    <div class="heading">
      <h3>"Knock"</h3>
      <span class="hint" id="knocks">"{log.knocks_left} left this month"</span>
    </div>
    <dl class="voices">
      for voice in Voice.all {
        <div><dt class={voice.name}>{voice.name}</dt><dd>{voice.meaning}</dd></div>
      }
    </dl>
    <div class="gauge" aria-hidden="true">
      <i style.width="{min(log.estimated_dots() else 0, gauge_dots) * 100 / gauge_dots}%"></i>
      <b style.left="{enough_dots * 100 / gauge_dots}%"></b>
    </div>
    <p class="hint" id="estimate">
      if log.estimated_dots() is some(dots) {
        "These knocks suggest " <strong>"about {dots} dots"</strong> " of food in all. "
      } else {
        "Press the bark to knock. A dot is food that the shiitake has stored. "
      }
      "A single colony needs {enough_dots} to fruit."
    </p>
  </div>
}
