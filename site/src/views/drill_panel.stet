// Choosing the timber and the holes for a new log.
import icons { Icon }
import ../rules/drilling { Pattern }
import ../rules/timber { Timber }
import ../state/bench
import ../state/draft
import ../words

pub view DrillPanel() {
  <section class="panel">
    <h2>"A new log"</h2>
    <div class="step">
      <h3>"Timber"</h3>
      <div class="segmented" role="group" aria-label="Timber">
        for timber in Timber.all {
          <button aria-pressed={timber == draft.timber} on.click={draft.choose_timber(timber)}>
            {timber.label}
          </button>
        }
      </div>
      <p class="hint">{words.about_timber(draft.timber)}</p>
    </div>
    <div class="step">
      <div class="heading">
        <h3>"Drilling"</h3>
        <span class="hint" id="plugs">{words.plugs_left(draft.holes)}</span>
      </div>
      <div class="segmented" role="group" aria-label="Drilling pattern">
        for pattern in Pattern.all {
          <button aria-pressed={pattern == draft.pattern} on.click={draft.choose_pattern(pattern)}>
            {pattern.label}
          </button>
        }
      </div>
      <p class="hint" id="about-pattern">{words.about_pattern(draft.pattern)}</p>
      <p class="hint">"Or press the holes on the log to move the plugs yourself."</p>
    </div>
    <button class="primary" disabled={draft.holes.is_empty()} on.click={bench.drill()}>
      <Icon name={icons.drill}/>"Drill and plug"
    </button>
  </section>
}
