// What a split log turns out to have held.
import icons { Icon }
import ../art/bark { fungus_color, wood_color }
import ../art/brush { Color }
import ../art/chalk { food_color }
import ../art/split_face { spent_color }
import ../rules/bed_log { BedLog }
import ../rules/film { Frame }
import ../rules/survey { most_dots, percent_held }
import ../rules/vigor { Vigor }
import ../rules/wood { Fungus, Wood }
import ../state/bench
import ../state/replay
import ../words

pub view SplitPanel(log: BedLog, frame: Frame, vigor: Vigor?) {
  // Split and the woodpile can be far below the log. This goes to the top, and then down as far as
  // the slider, unless that would lose some of the picture.
  task show_the_log {
    restart on bench.times_looked_inside

    for id in ["top-bar", "projector", "stage"] { Window.scroll_into_view(id) }
  }

  <section class="panel">
    <div>
      <h2>"{words.log_name(log)}, split"</h2>
      <p class="hint" id="life">{words.life(log)}</p>
      if vigor is some(named) { <p id="vigor">{words.about_vigor(named)}</p> }
    </div>
    <Projector log={log} frame={frame}/>
    <Territory log={log} wood={frame.wood}/>
    <button class="primary" on.click={bench.go_back()}>"Back to the stack"</button>
  </section>
}

view Projector(log: BedLog, frame: Frame) {
  live last_position = replay.last_position(log)

  <div class="step" id="projector">
    <div class="heading">
      <h3 id="frame-date">{words.date(frame.month)}</h3>
      <button class="small" disabled={@last_position == 0} on.click={replay.play_or_pause(log)}>
        if replay.is_playing {
          <Icon name={icons.pause}/>"Pause"
        } else {
          <Icon name={icons.play}/>"Replay"
        }
      </button>
    </div>
    <input
      type="range"
      aria-label="Moment in the log’s life"
      aria-valuetext={words.date(frame.month)}
      min="0"
      max={@last_position}
      value={replay.position}
      on.input={replay.scrub_to(log, value)}
    />
  </div>
}

view Territory(log: BedLog, wood: Wood) {
  <div class="step">
    <h3>"Who holds the wood"</h3>
    <ul id="shares">
      for fungus in Fungus.all {
        <Key color={fungus_color(fungus)}>{fungus.label}<b>"{percent_held(wood, fungus)}%"</b></Key>
      }
      <Key color={wood_color(log.timber)}>"Untouched"<b>"{percent_held(wood, none)}%"</b></Key>
    </ul>
  </div>
  <div class="step">
    <h3>"The near half shows the food"</h3>
    <ul>
      <Key color={food_color}>
        "Stored, in the richest colony"<b id="dots">{most_dots(wood).with_noun("dot", "dots")}</b>
      </Key>
      <Key color={spent_color}>"Spent"</Key>
    </ul>
  </div>
}

view Key(color: Color, children: view()) {
  <li><i style.background-color="rgb({color.red} {color.green} {color.blue})"></i>children()</li>
}
