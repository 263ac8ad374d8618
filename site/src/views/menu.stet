// The choice of what to quarrel about.
import ../rules/topics { Topic }
import ../state/game
import ./curve { Thumbnail }

pub view Menu() {
  <section class="menu">
    <h2>"What is it this time?"</h2>
    <div class="topics">
      for topic in Topic.all {
        <button class="plain" aria-label={topic.title} on.click={game.begin(topic)}>
          <b>{topic.title}<Thumbnail shape={topics.grievance(topic)}/></b>
          <span>{topic.premise}</span>
          <small>"He starts out {topics.first_feelings(topic).mood().name}."</small>
        </button>
      }
    </div>
  </section>
}
