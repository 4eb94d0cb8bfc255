import test_tabs { css, open_tab, role }

test "the guide's examples can be read" with test_tabs {
  set_time_limit(120s)
  tab = open_tab("/")
  tab.click("Guide")
  expect tab.is_visible("How to write a sheet")
  expect tab.has_text(css(".guide"), "Moves. If no swap helps, one layer may go to another pallet")
  expect tab.has_text(css(".guide"), "for the same stop as the layer before it")
  tab.click("Close")
  expect not tab.is_visible("How to write a sheet")

  tab.type("Build sheet", sheet_topics.map(topic => topic.example).join("\n"))
  tab.click(role(:tab, "Cartons"))
  tab.type("Carton list", cartons.example)
  expect tab.count(css(".query")) == 0
    and tab.texts(css(".stamp")) == ["Empty", "Empty", "Sound", "Sound"]
}
