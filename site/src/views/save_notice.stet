// Says what became of a saved game, if the one that opened isn't all of it.
import widgets/toasts
import ../state/game
import ../words

pub view SaveNotice() {
  // The toast goes when this stops, as it does at the player's next move.
  task tell {
    restart on game.loss

    loss = game.loss else return
    _ = await toasts.show_with_button(words.loss(loss), "OK", kind: :error, duration: 0s)
    game.dismiss_loss()
  }

  // As a page opens, a screen reader can miss a change to any live region but an alert.
  <toasts.ToastList role={if game.loss is none { "region" } else { "alert" }}/>
}
