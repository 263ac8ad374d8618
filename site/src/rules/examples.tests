import ./helpers { played }
import ./topics { Topic }

test "an example is always heard as what it's an example of" (topic: Topic, kinds: List<Reading>) {
  for i, turn in played(topic, kinds).turns { expect turn.heard.feature.reading == kinds[i] }
}
