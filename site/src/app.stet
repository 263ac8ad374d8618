// Two brass roommates have a quarrel, and the player draws the trumpet's side of it.
import ./stage/stage { Stage }
import ./state/game
import ./state/pen
import ./views/desk { Desk }
import ./views/menu { Menu, Program }
import ./views/notebook { Notebook }

view Page() {
  <div class="house dark" on.keydown.escape={pen.drop()}>
    <Masthead/>
    <main>
      <div class="theater">
        <Stage/>
        match game.screen {
          :choosing => <Menu/>
          :quarreling => <Desk/>
        }
      </div>
      if game.screen == :choosing { <Program/> } else { <Notebook so_far={game.shown}/> }
    </main>
  </div>
}

view Masthead() {
  fn leave() {
    pen.drop()
    game.leave()
  }

  <header class="masthead">
    <h1>"Trumpet and Trombone " <em>"Make Up"</em></h1>
    if game.screen != :choosing {
      <button class="ghost" on.click={leave()}>"New quarrel"</button>
    }
  </header>
}
