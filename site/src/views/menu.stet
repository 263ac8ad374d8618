// The choice of what to quarrel about.
import ../rules/topics { Topic }
import ../state/beginning
import ../state/own_week
import ../state/saving
import ./curve { Thumbnail }

pub view Menu() {
  <section class="menu">
    <h2>"What is it this time?"</h2>
    <WeekOffer/>
    <div class="topics">
      for topic in Topic.all {
        <button class="plain" aria-label={topic.title} on.click={beginning.begin(:quarrel(topic))}>
          <b>{topic.title}<Thumbnail shape={topics.grievance(topic)}/></b>
          <span>{topic.premise}</span>
          <small>"He starts out {topics.first_feelings(topic).mood().name}."</small>
        </button>
      }
    </div>
  </section>
}

view WeekOffer() {
  <section class="week" aria-label="A week in the flat">
    <div>
      <b>"A week in the flat"</b>
      <p>
        "All four quarrels, from Tuesday to Friday. He remembers, and the lease is up on Saturday."
      </p>
      if saving.is_unreadable {
        <p class="warning" role="alert">"The saved week can't be read. You can start a new one."</p>
      }
    </div>
    <div class="row">
      if saving.saved is not none {
        <button class="primary" on.click={beginning.begin(:saved_week)}>"Continue the week"</button>
      }
      <button class.primary={saving.saved is none} on.click={beginning.begin(:new_week)}>
        "Start a new week"
      </button>
    </div>
  </section>
}

pub view Program() {
  <aside>
    <h2>"A quarrel without words"</h2>
    <p>"You're the trumpet. You share a flat with a trombone, and he's upset."</p>
    <h3>"Draw what you say"</h3>
    <p>
      "The shape and speed of your line make it a question, a protest, a plea, a joke or an imitation."
    </p>
    <h3>"Mind your tone"</h3>
    <p>"He remembers whatever stings, and he'll play it back at you, interval for interval."</p>
    <h3>"You have until midnight"</h3>
    <p>
      "It ends in a duet, a slammed door or a sulk. Then watch it again with subtitles, and find out what you said."
    </p>
  </aside>
}
