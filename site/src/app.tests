import test_tabs { css, wait }
import ./helpers { gauges, mood, open_quarrel, record, reply, sketch, sores, verdict }

with test_tabs

test "README.md's first quarrel goes as it says" {
  set_time_limit(120s)
  tab = open_quarrel("The Solo")
  expect mood(tab) == "Trombone is glum" and gauges(tab) == "1 7 0"
  steps: List<(Str, Str, Str, List<Text>)> = [
    ("Imitation", "1 5 2", "glum", []),
    ("Plea", "1 4 3", "glum", []),
    ("Imitation", "1 2 5", "thawing", []),
    ("Joke", "0 2 8", "fond", ["no. 1"]),
    ("Plea", "0 1 11", "fond", []),
    ("Joke", "0 1 12", "fond", []),
  ]
  for (button, levels, felt, subjects) in steps {
    reply(tab, [button])
    expect gauges(tab) == levels and mood(tab) == "Trombone is {felt}" and sores(tab) == subjects
  }

  expect tab.is_visible("A duet") and record(tab).last() == "1. Imitation, as sympathy"
  tab.click("Read the script")
  expect tab.texts(css(".script p"))[8]
    == "“I saved you a seat, you know.” You did my voice. Is that really how I sound?"

  reply(tab, ["Close", "Try it again", "Start over"])
  sketch(tab, [18, 6], 300ms)
  expect verdict(tab).starts_with("So far A protest")
  wait(800ms)
  expect verdict(tab).starts_with("So far A plea")
  tab.pointer_up()
  expect record(tab) == ["1. A plea"]
}

test "clicking about at random breaks nothing" {
  set_time_limit(120s)
  tab = open_quarrel("The Plunger")
  tab.run_random_steps(40)
}
