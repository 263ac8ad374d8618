// How the week ends, which is told with Friday's ending.
import ../rules/week { Outcome }
import ../script/trombone_lines
import ./words

pub view Epilogue(outcome: Outcome, duets: Int) {
  <div id="epilogue" role="status">
    <small>"And on Saturday, after {duets.with_noun("duet", "duets")} in four nights"</small>
    <h2>{words.headline(outcome)}</h2>
    <p>"“{trombone_lines.closing_line(outcome)}”"</p>
  </div>
}
