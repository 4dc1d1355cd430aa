import test_tabs { css, open_tab }

with test_tabs

test "each desk says what its agent is doing, and who's translating" {
  tab = open_tab("/")
  expect tab.texts(css(".agent b")) == ["Haruka", "Samira", "Jonas", "Duarte", "Inês", "Mateo"]
  expect tab.texts(css(".doing")) == [
    "Writing to Tokyo, 14m left",
    "Writing to Mumbai, 16m left",
    "Translating for Jakarta, 34m left",
    "Translating for Jakarta, 28m left",
    "In at 14:00",
    "In at 15:00",
  ]

  // Once Samira has left, Cairo has to be translated too.
  tab.type("Time of the week", "900")
  expect tab.texts(css(".doing"))[1..4]
    == ["Gone home", "Writing to Berlin, 12m left", "Translating for Cairo, 7m left"]

  tab.type("Time of the week", "930")
  expect tab.texts(css(".doing"))[3] == "Free"
}

test "a desk's bar fills as its answer is written" {
  tab = open_tab("/")
  bar = css(".desk:nth-child(4) .progress div")
  expect tab.attribute(bar, "style") == "width: 0%;"

  // Duarte is then 15 minutes into 28.
  tab.type("Time of the week", "675")
  expect tab.attribute(bar, "style") == "width: 53%;"
}

test "the weekend has its own team" {
  tab = open_tab("/")
  tab.type("Time of the week", "{5 * day}")
  expect tab.texts(css(".agent")) == ["Tomás Portuguese, 06–15", "Lucía Spanish, 14–23"]
  expect tab.texts(css(".doing")) == ["In at 06:00", "In at 14:00"]
}
