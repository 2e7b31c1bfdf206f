// All that can be learned from a log, and done to it.
import icons { Icon }
import ../art/chalk { food_color, voice_color }
import ../rules/bed_log { BedLog }
import ../rules/calendar { is_frozen }
import ../rules/forcing { Force }
import ../rules/forecast { forecast_for }
import ../rules/fruiting { enough_dots }
import ../rules/knock { Voice }
import ../state/bench
import ../state/game
import ../state/screen
import ../words
import ./weighing { Scale }

// The gauge of food is full at this many dots.
const gauge_dots = 3 * enough_dots

pub view LogPanel(log: BedLog) {
  <section class="panel">
    <Knocking log={log}/>
    if not game.current.is_over() {
      // A phone has no room for the chart or the key to the knocks above Thump and Soak.
      if not screen.is_phone { <Scale log={log}/> }
      <Startling log={log}/>
      if screen.is_phone { <Scale log={log}/> }
    }
    if screen.is_phone { <div class="step"><Voices/></div> }
    <div class="step">
      <div class={if game.current.offers(:more_plugs) { "remedies" } else { "heading" }}>
        if game.current.offers(:more_plugs) { <MorePlugs log={log}/> }
        <p class="hint">"Spent? See what went on inside."</p>
        <button class="small" on.click={bench.split()}><Icon name={icons.axe}/>"Split"</button>
      </div>
    </div>
  </section>
}

view MorePlugs(log: BedLog) {
  live refusal = log.why_no_more_plugs()

  <p class="hint" id="more-plugs">
    if @refusal is some(reason) {
      {words.refusal(reason)}
    } else {
      "Lagging? It can have more plugs, just once."
    }
  </p>
  <button class="small" disabled={@refusal is not none} on.click={bench.choose_more_plugs()}>
    <Icon name={icons.drill}/>"More plugs"
  </button>
}

view Knocking(log: BedLog) {
  <div class="step">
    <div class="heading">
      <h3>"Knock"</h3>
      <span class="hint" id="knocks">"{log.knocks_left} left this month"</span>
    </div>
    if not screen.is_phone { <Voices/> }
    <div class="gauge" aria-hidden="true">
      <i
        style.width="{min(log.estimated_dots() else 0, gauge_dots) * 100 / gauge_dots}%"
        style.background-color="rgb({food_color.red} {food_color.green} {food_color.blue})"
      ></i>
      <b style.left="{enough_dots * 100 / gauge_dots}%"></b>
    </div>
    <p class="hint" id="estimate">
      if log.estimated_dots() is some(dots) {
        "These knocks suggest " <strong>"about {dots} dots"</strong> " of food in all. "
      } else {
        "Press the bark to knock. A dot is food that the shiitake has stored. "
      }
      "A single colony needs {enough_dots} to fruit."
    </p>
  </div>
}

view Voices() {
  <dl class="voices">
    for voice in Voice.all {
      color = voice_color(voice)
      <div>
        <dt style.color="rgb({color.red} {color.green} {color.blue})">{voice.name}</dt>
        <dd>{voice.meaning}</dd>
      </div>
    }
  </dl>
}

view Startling(log: BedLog) {
  live is_allowed = not is_frozen(log.month) and not log.is_resting()
  live forecast = forecast_for(log)

  <div class="step">
    <div class="heading">
      <h3>"Startle"</h3>
      <span class="hint" id="fruiting">
        if log.is_resting() {
          "Resting until next month"
        } else {
          {words.fruiting_weather(log.month)}
        }
      </span>
    </div>
    <div class="forces">
      <button disabled={not @is_allowed} on.click={startle(:thump, event)}>
        <Icon name={icons.hammer}/>"Thump"
      </button>
      <button disabled={not @is_allowed} on.click={startle(:soak, event)}>
        <Icon name={icons.droplets}/>"Soak"
      </button>
      <p class="hint" id="forecast" class.figures={@forecast is :crops(_, _)}>
        {words.forecast(@forecast)}
      </p>
      <p class="hint">"Spends {Force.thump.share}% of the food. Best of all on a damp log."</p>
      <p class="hint">"Spends all the food. It suits a dry log, but invites mold."</p>
    </div>
  </div>
}

// These buttons appear just where "Drill and plug" was, so the second half of a double click on
// that mustn't soak the new log.
fn startle(how: Force, event: PointerEvent) {
  if event.click_count < 2 { bench.force(how) }
}
