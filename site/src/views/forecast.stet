// What he'll bring to the next night of a week.
import ../rules/quarrel { Quarrel }
import ../rules/week { NextNight }
import ./words

pub view Forecast(next: NextNight, ended: Quarrel) {
  <div id="forecast">
    <small>"What he'll bring to {next.night.title}"</small>
    <ul>
      for item in words.what_he_brings(next.start, ended.baggage.worn) { <li>{item}</li> }
    </ul>
  </div>
}
