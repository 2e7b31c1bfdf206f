// The date, the harvest so far, and the buttons that let time pass.
import icons { Icon }
import ../rules/calendar { first_month, last_month, month_of_year }
import ../sound
import ../state/bench
import ../state/game
import ../words
import ./help { HelpButton }

pub view TopBar() {
  live months_left = game.current.months_left()

  <header class="top-bar" id="top-bar">
    <h1>"Thump the " <span>"Mushroom Logs"</span></h1>
    <div class="calendar">
      <p>
        <strong id="date">{words.date(game.current.month)}</strong>
        <span id="weather">{words.weather(game.current.weather())}</span>
      </p>
      <div
        class="months"
        role="img"
        aria-label={@months_left.with_noun("month left", "months left")}
      >
        for month in first_month..=last_month {
          <i
            class={month_of_year(month).season.name}
            class.past={month < game.current.month}
            class.now={month == game.current.month}
          ></i>
        }
      </div>
    </div>
    <p class="basket">
      <span>"Harvest"</span>
      <strong id="harvest">{words.weight(game.current.grams_picked())}</strong>
    </p>
    <div class="waiting">
      <button class="primary" disabled={game.current.is_over()} on.click={bench.wait(1)}>
        "Wait a month"
      </button>
      <button disabled={game.current.is_over()} on.click={bench.wait(3)}>"Wait three"</button>
    </div>
    <div class="extras">
      <HelpButton/>
      <button
        class="ghost icon"
        aria-label="New game"
        data-tip="New game"
        on.click={bench.start_over()}
      >
        <Icon name={icons.rotate_ccw}/>
      </button>
      <button
        class="ghost icon"
        aria-label="Mute"
        data-tip="Mute"
        aria-pressed={sound.is_muted}
        on.click={sound.toggle()}
      >
        <Icon name={if sound.is_muted { icons.volume_x } else { icons.volume_2 }}/>
      </button>
    </div>
  </header>
}
