// Two brass roommates have a quarrel, and the player draws the trumpet's side of it.
import icons { Icon }
import widgets/dialog
import widgets/toasts
import ./sound/speaker { Speaker, WebAudio }
import ./stage/stage { Stage }
import ./state/game
import ./state/leaving
import ./state/pen
import ./state/saving
import ./state/shown
import ./views/cinema { Cinema }
import ./views/desk { Desk }
import ./views/diary { Diary }
import ./views/ending { TheEnd }
import ./views/invitation { Invitation }
import ./views/marquee { Marquee }
import ./views/menu { Menu, Program }
import ./views/notebook { Notebook }

with Speaker = WebAudio {}

// A quarrel that's under way, or a week that isn't saved, is never left or replaced by a link's
// unless the player agreed.
claim before game.leave() {
  leaving.lost_by_leaving is none or dialog.confirm returned true
}

claim before game.invite_to(_) {
  leaving.lost_by_leaving is none or dialog.confirm returned true
}

// Nor is a quarrel begun over one that the player has replied in, even if that one is over.
claim before game.begin(_) {
  dialog.confirm returned true or if game.bill is :own_quarrel(own) { own.turns.is_empty() }
}

// Nor is a saved week given up, if any of its nights has a reply.
claim before saving.give_up() {
  dialog.confirm returned true
    or if saving.saved is some(kept) {
      every night in kept.nights { night.turns.is_empty() }
    }
}

// Nothing goes around the check that a save undoes no reply.
claim never uses Storage.set except [saving.save]

view Page() {
  <div class="house dark" on.keydown.escape={pen.drop()}>
    <Masthead/>
    <main>
      <div class="theater" tabindex="-1">
        <div class="proscenium">
          <Stage/>
          if game.week is not none { <Marquee/> }
        </div>
        match game.screen {
          :choosing => <Menu/>
          :invited => <Invitation/>
          :replaying => <Cinema/>
          :quarreling => if shown.ending is some(ending) {
            <TheEnd ending={ending}/>
          } else {
            <Desk/>
          }
        }
      </div>
      if game.screen is :choosing | :invited {
        <Program/>
      } else {
        <Notebook/>
      }
      <Diary/>
    </main>
    <dialog.ConfirmDialog/>
    <toasts.ToastList/>
  </div>
}

view Masthead() {
  <header id="top" class="masthead">
    <h1>"Trumpet and Trombone " <em>"Make Up"</em></h1>
    <div class="controls">
      if game.screen != :choosing {
        <button class="ghost" on.click={leaving.start_afresh()}>"New quarrel"</button>
      }
      <TimeSwitch/>
      <SoundSwitch/>
    </div>
  </header>
}

// A checkbox takes only Space, and the page's other controls take Enter too.
view TimeSwitch() {
  <label class="more-time">
    <input
      type="checkbox"
      role="switch"
      checked={pen.pace == :more_time}
      on.change={pen.flip_pace()}
      on.keydown.enter={pen.flip_pace()}
    />
    "More time"
  </label>
}

view SoundSwitch() {
  var is_on = true

  fn flip() {
    @is_on = not @is_on
    Speaker.set_muted(not @is_on)
  }

  <button class="ghost icon" aria-label="Sound" aria-pressed={@is_on} on.click={flip()}>
    <Icon name={if @is_on { icons.volume_2 } else { icons.volume_x }}/>
  </button>
}
