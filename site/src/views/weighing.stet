// The scale, and the notebook's chart of a log's weights.
import icons { Icon }
import ../rules/bed_log { BedLog }
import ../rules/calendar { Month, first_month, last_month, year_of }
import ../rules/climate { Dampness }
import ../rules/weighing { Weighing }
import ../state/bench
import ../words

// The chart's heights are in pixels and its widths in percent, so its type is the same size in any
// window. A soaked oak is the heaviest log, and is just under the top.
const top_kilos = 13
const pixels_per_kilo = 7
const baseline = top_kilos * pixels_per_kilo
const month_width = 100.0 / F64(last_month - first_month + 1)

fn left_of(month: Month) -> F64 { F64(month - first_month) * month_width }

table color_of(dampness: Dampness) -> Literal {
  :parched => "#d9814a"
  :dry     => "#d3b578"
  :damp    => "#7fb3a2"
  :sodden  => "#5795cc"
}

pub view Scale(log: BedLog) {
  <div class="step">
    <div class="heading">
      <h3>"Weight"</h3>
      <button class="small" on.click={bench.weigh()}><Icon name={icons.weight}/>"Weigh"</button>
    </div>
    <Chart weighings={log.weighings}/>
    <Key/>
    <p class="hint" id="weight">{words.notebook(log)}</p>
  </div>
}

// Each bar is a weight, and the outline above it is the wood that has been eaten.
view Chart(weighings: [Weighing]) {
  <svg
    class="chart"
    height={baseline + 18}
    role="img"
    aria-label="A chart of {weighings.size.with_noun("weighing", "weighings")}"
  >
    for kilos in 0..=top_kilos by 2 {
      y = baseline - kilos * pixels_per_kilo
      <line class="level" x1="0" x2="100%" y1={y} y2={y}/>
      if kilos % 4 == 0 { <text class="kilos" x="-5" y={y}>"{kilos} kg"</text> }
    }
    for month in first_month..=last_month {
      x = left_of(month)
      <line class="tick" x1="{x}%" x2="{x}%" y1={baseline} y2={baseline + 3}/>
      if month == first_month or year_of(month) != year_of(month - 1) {
        <line class="new-year" x1="{x}%" x2="{x}%" y1="0" y2={baseline + 18}/>
        <text class="year" x="{x}%" dx="4" y={baseline + 16}>"Year {year_of(month)}"</text>
      }
    }
    for weighing in weighings key weighing.month {
      <Bar month={weighing.month} grams={weighing.uneaten_grams} class="eaten"/>
      <Bar
        month={weighing.month}
        grams={weighing.grams}
        class="weight"
        fill={color_of(weighing.dampness)}
      />
    }
  </svg>
  if not weighings.is_empty() {
    <ul class="sr-only" aria-label="Weighings">
      for weighing in weighings key weighing.month {
        <li>
          "{words.date(weighing.month)}: {words.weight(weighing.grams)} and {weighing.dampness.name}"
        </li>
      }
    </ul>
  }
}

view Bar(month: Month, grams: Int, ...rect) {
  height = F64(grams * pixels_per_kilo) / 1000.0
  <rect
    x="{left_of(month) + month_width * 0.15}%"
    y={F64(baseline) - height}
    width="{month_width * 0.7}%"
    height={height}
    rx="1"
    ...
  />
}

view Key() {
  <ul class="key hint" aria-label="Key to the chart">
    for dampness in Dampness.all {
      <li><Swatch fill={color_of(dampness)}/>{dampness.name}</li>
    }
    <li><Swatch class="eaten"/>"dotted outline: weight that fungi have eaten"</li>
  </ul>
}

view Swatch(...rect) {
  <svg width="12" height="12" aria-hidden="true">
    <rect x="0.5" y="0.5" width="11" height="11" rx="2" .../>
  </svg>
}
