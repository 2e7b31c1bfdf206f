// The scale, and the notebook's chart of a log's weights.
import icons { Icon }
import ../rules/bed_log { BedLog }
import ../rules/calendar { first_month, last_month }
import ../rules/weighing { Weighing }
import ../state/bench
import ../words

// The chart is in units of 100 grams upward, and 24 to a month across.
const chart_height = 135
const month_width = 24

pub view Scale(log: BedLog) {
  <div class="step">
    <div class="heading">
      <h3>"Weight"</h3>
      <button class="small" on.click={bench.weigh()}><Icon name={icons.weight}/>"Weigh"</button>
    </div>
    <Chart weighings={log.weighings}/>
    <p class="hint" id="weight">{words.notebook(log)}</p>
  </div>
}

// Each bar is a weight, and the outline above it is the wood that has been eaten.
view Chart(weighings: [Weighing]) {
  <svg
    viewBox="0 0 {(last_month - first_month + 1) * month_width} {chart_height}"
    role="img"
    aria-label="A chart of {weighings.size.with_noun("weighing", "weighings")}"
  >
    for month in first_month..=last_month {
      x = (month - first_month) * month_width + 3
      <rect class="tick" x={x} y={chart_height - 4} width="18" height="4"/>
      if weighings.first_where(weighing => weighing.month == month) is some(weighing) {
        <Bar x={x} grams={weighing.uneaten_grams} class="eaten"/>
        <Bar x={x} grams={weighing.grams} class="weight {weighing.dampness.name}"/>
      }
    }
  </svg>
}

view Bar(x: Int, grams: Int, ...rect) {
  <rect x={x} y={chart_height - grams / 100} width="18" height={grams / 100} rx="3" .../>
}
