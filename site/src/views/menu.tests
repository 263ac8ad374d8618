import test_tabs { css, open_tab }

test "the first screen says what mood each quarrel starts in" with test_tabs {
  tab = open_tab("/")
  expect tab.texts(css(".topics :is(b, small)")) == [
    "The Dishes",
    "He starts out cross.",
    "The Solo",
    "He starts out glum.",
    "The Plunger",
    "He starts out furious.",
    "The Saxophone",
    "He starts out cross.",
  ]
}
