// What a split log turns out to have held.
import ../art/bark { fungus_color, wood_color }
import ../art/brush { Color }
import ../art/chalk { food_color }
import ../art/split_face { spent_color }
import ../rules/bed_log { BedLog }
import ../rules/survey { most_dots, percent_held }
import ../rules/wood { Fungus, Wood }
import ../state/bench
import ../words

pub view SplitPanel(log: BedLog) {
  <section class="panel">
    <div>
      <h2>"{words.log_name(log)}, split"</h2>
      <p class="hint" id="life">{words.life(log)}</p>
    </div>
    <Territory log={log} wood={log.wood}/>
    <button class="primary" on.click={bench.choose(bench.place)}>"Back to the stack"</button>
  </section>
}

view Territory(log: BedLog, wood: Wood) {
  <div class="step">
    <h3>"Who holds the wood"</h3>
    <ul id="shares">
      for fungus in Fungus.all {
        <Key color={fungus_color(fungus)}>{fungus.label}<b>"{percent_held(wood, fungus)}%"</b></Key>
      }
      <Key color={wood_color(log.timber)}>"Untouched"<b>"{percent_held(wood, none)}%"</b></Key>
    </ul>
  </div>
  <div class="step">
    <h3>"The near half shows the food"</h3>
    <ul>
      <Key color={food_color}>
        "Stored, in the richest colony"<b id="dots">{most_dots(wood).with_noun("dot", "dots")}</b>
      </Key>
      <Key color={spent_color}>"Spent"</Key>
    </ul>
  </div>
}

view Key(color: Color, children: view()) {
  <li><i style.background-color="rgb({color.red} {color.green} {color.blue})"></i>children()</li>
}
