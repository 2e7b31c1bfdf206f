// How to play.
import icons { Icon }
import widgets/dialog
import ../rules/bed_log { knocks_per_month }
import ../rules/fruiting { enough_dots }

pub view HelpButton() {
  var is_open = false

  <button
    class="ghost icon"
    aria-label="How to play"
    data-tip="How to play"
    on.click={@is_open = true}
  >
    <Icon name={icons.circle_question_mark}/>
  </button>
  if @is_open {
    <dialog.Dialog class="help" aria-label="How to grow shiitake" on.close={@is_open = false}>
      <h2 tabindex="-1" autofocus>"How to grow shiitake"</h2>
      <p>"You have three years and room for four logs. Grow as much as you can."</p>
      <ol>
        <li>
          <b>"Drill. "</b>
          "Shiitake spreads from each plug, and colonies merge where they meet. Wild fungi come in by the cut ends. Whoever reaches a bit of wood first keeps it."
        </li>
        <li>
          <b>"Wait. "</b>
          "In warm months the fungus digests wood into food. Each bit can be eaten only once, and a little of the food is lost each month."
        </li>
        <li>
          <b>"Knock and weigh. "</b>
          "A knock tells you the commonest wood beneath it, and the shiitake’s food there. It never lies, but you get {knocks_per_month} a month for each log, and it can’t tell you whether colonies have joined up. The scale tells you how damp a log is, and how far it’s eaten."
        </li>
        <li>
          <b>"Startle. "</b>
          "A thump or a soak makes every colony spend food. One that has {enough_dots} dots and reaches the bark turns it into mushrooms, and any other wastes it. Spring and autumn give the best crops."
        </li>
        <li>
          <b>"Split. "</b>
          "When a log is spent, open it to see the borders, and replay its life beside your knocks."
        </li>
      </ol>
      <button class="primary" on.click={@is_open = false}>"Got it"</button>
    </dialog.Dialog>
  }
}
