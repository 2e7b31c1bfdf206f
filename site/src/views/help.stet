// How to play.
import icons { Icon }
import widgets/dialog
import ../rules/bed_log { knocks_per_month, months_before_more_plugs }
import ../rules/drilling { plugs_per_log }
import ../rules/fruiting { enough_dots }
import ../rules/market { grams_per_coin }
import ../state/game

pub view HelpButton() {
  var is_open = false
  live has_orders = game.current.offers(:orders)

  <button
    class="ghost icon"
    aria-label="How to play"
    data-tip="How to play"
    on.click={@is_open = true}
  >
    <Icon name={icons.circle_question_mark}/>
  </button>
  if @is_open {
    <dialog.Dialog class="help" aria-label="How to grow shiitake" on.close={@is_open = false}>
      <h2 tabindex="-1" autofocus>"How to grow shiitake"</h2>
      <p>
        "You have three years and room for four logs. "
        if @has_orders { "Earn as much as you can." } else { "Grow as much as you can." }
      </p>
      <ol>
        <li>
          <b>"Drill. "</b>
          "Shiitake spreads from each plug, and colonies merge where they meet. Wild fungi come in by the cut ends. Whoever reaches a bit of wood first keeps it."
        </li>
        <li>
          <b>"Wait. "</b>
          "In warm months the fungus digests wood into food. Each bit can be eaten only once, and a little of the food is lost each month."
        </li>
        <li>
          <b>"Knock and weigh. "</b>
          "A knock tells you the commonest wood beneath it, and the shiitake’s food there. It never lies, but you get {knocks_per_month} a month for each log, and it can’t tell you whether colonies have joined up. The scale tells you how damp a log is, and how far it’s eaten. Do both in one month for a forecast, which takes your estimate to be one colony. Each log’s tab shows its estimate, its crop or that it’s resting."
        </li>
        <li>
          <b>"Startle. "</b>
          "A thump or a soak makes every colony spend food. One that has {enough_dots} dots and reaches the bark turns it into mushrooms, and any other wastes it. Spring and autumn give the best crops."
        </li>
        if game.current.offers(:more_plugs) {
          <li>
            <b>"More plugs. "</b>
            "If a log is lagging, you can give it up to {plugs_per_log} more for nothing, just once, when it’s at least {months_before_more_plugs} months old. They grow from your next wait, but only take in untouched wood, so knock first."
          </li>
        }
        <li>
          <b>"Split. "</b>
          "When a log is spent, open it to see the borders, and replay its life beside your knocks."
        </li>
        if game.current.offers(:vigor) { <AboutVigor/> }
        if @has_orders { <Trading/> }
      </ol>
      <button class="primary" on.click={@is_open = false}>"Got it"</button>
    </dialog.Dialog>
  }
}

view AboutVigor() {
  <li>
    <b>"Get to know each log. "</b>
    "Of each three that you drill, one is slow, one steady and one lively, with shiitake that grows at half, the same or twice the usual pace. You’re only told which if you split it at six months or older."
  </li>
}

view Trading() {
  <li>
    <b>"Promise. "</b>
    "Press Orders to take any that’s due in the next three months. It can’t be given back. “Wait three” stops when one is due."
  </li>
  <li>
    <b>"Sell. "</b>
    "Mushrooms don’t keep, so each month’s crop is sold when you wait. An order takes just its weight and pays in full. If there’s too little, it takes nothing, and you’re fined half its pay. The rest goes at the gate, for a coin per full {grams_per_coin} g. The ledger at the foot of the page has it all, and your rank goes by your purse."
  </li>
}
