// Two brass roommates have a quarrel, and the player draws the trumpet's side of it.
import icons { Icon }
import widgets/toasts
import ./sound/speaker { Speaker, WebAudio }
import ./stage/stage { Stage }
import ./state/game
import ./state/pen
import ./views/cinema { Cinema }
import ./views/curtain { Curtain, Invitation }
import ./views/desk { Desk }
import ./views/menu { Menu, Program }
import ./views/notebook { Notebook }

with Speaker = WebAudio {}

view Page() {
  <div class="house dark" on.keydown.escape={pen.drop()}>
    <Masthead/>
    <main>
      <div class="theater" tabindex="-1">
        <Stage/>
        match game.screen {
          :choosing => <Menu/>
          :invited => <Invitation/>
          :replaying => <Cinema/>
          :quarreling => if game.ending is some(ending) {
            <Curtain ending={ending}/>
          } else {
            <Desk/>
          }
        }
      </div>
      if game.screen is :choosing | :invited { <Program/> } else { <Notebook so_far={game.shown} is_sulking={game.is_sulking}/> }
    </main>
    <toasts.ToastList/>
  </div>
}

view Masthead() {
  fn leave() {
    pen.drop()
    game.leave()
  }

  <header id="top" class="masthead">
    <h1>"Trumpet and Trombone " <em>"Make Up"</em></h1>
    if game.screen != :choosing {
      <button class="ghost" on.click={leave()}>"New quarrel"</button>
    }
    <SoundSwitch/>
  </header>
}

view SoundSwitch() {
  var is_on = true

  fn flip() {
    @is_on = not @is_on
    Speaker.set_muted(not @is_on)
  }

  <button class="ghost icon" aria-label="Sound" aria-pressed={@is_on} on.click={flip()}>
    <Icon name={if @is_on { icons.volume_2 } else { icons.volume_x }}/>
  </button>
}
