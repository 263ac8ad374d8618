// Two brass roommates have a quarrel, and the player draws the trumpet's side of it.
import ./state/game
import ./state/pen
import ./views/desk { Desk }
import ./views/menu { Menu }

view Page() {
  <div class="house dark" on.keydown.escape={pen.drop()}>
    <Masthead/>
    <main>
      match game.screen {
        :choosing => <Menu/>
        :quarreling => <Desk/>
      }
    </main>
  </div>
}

view Masthead() {
  fn leave() {
    pen.drop()
    game.leave()
  }

  <header class="masthead">
    <h1>"Trumpet and Trombone " <em>"Make Up"</em></h1>
    if game.screen != :choosing {
      <button class="ghost" on.click={leave()}>"New quarrel"</button>
    }
  </header>
}
