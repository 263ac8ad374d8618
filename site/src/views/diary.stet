// The nights of the week that are over, to replay or read.
import ../rules/topics { Night }
import ../script/subtitles { subtitles_of }
import ../state/beginning
import ../state/diary
import ../state/pen
import ./cinema { Script }
import ./words

pub view Diary() {
  if not diary.nights.is_empty() { <Entries/> }
}

view Entries() {
  var open_at: Size? = none

  // A line that was left under the script would run out of breath, and be said.
  fn open_script(index: Size) {
    pen.drop()
    @open_at = index
  }

  <section id="diary" aria-label="Diary">
    <h3>"Diary"</h3>
    <ol>
      for i, whole in diary.nights key i {
        night = Night.all[i]
        ending = whole.ending else continue
        <li>
          <p><small>{night.title}</small><b>{words.title_of(ending)}</b></p>
          <button
            class="small"
            aria-label="Replay {night.title}"
            on.click={beginning.begin(:replay_of(night))}
          >
            "Replay"
          </button>
          <button class="small" aria-label="Read {night.title}" on.click={open_script(i)}>
            "Read"
          </button>
        </li>
      }
    </ol>
  </section>
  if @open_at is some(index) and diary.nights.get(index) is some(whole) {
    <Script
      title={whole.topic.title}
      lines={subtitles_of(whole, earlier_nights: diary.nights)}
      on.close={@open_at = none}
    />
  }
}
