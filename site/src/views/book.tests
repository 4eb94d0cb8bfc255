import test_tabs { css, open_tab, role }
import ./steps { opened }

with test_tabs

test "turning the pages follows the route" {
  tab = open_tab("/")
  expect tab.is_disabled("Previous page")
  tab.click("Next page")
  expect tab.texts(css("h2")) == ["Corner Deli"]
  expect tab.texts(css(".standfirst")) == ["18 cartons to deliver, and 20 in the way."]
  expect tab.texts(css("[aria-label='Pallet B'] li")) == [
    "Lift off 16 olive oil, then 4 apples (199.2 kg), into a pile beside the pallet.",
    "Deliver 8 pasta (48 kg).",
    "Put back 4 apples, then 16 olive oil (199.2 kg).",
  ]
  expect tab.texts(css(".damage")) == ["Already crushed: the eggs on line 6."]
  expect tab.texts(css(".all-clear")) == [
    "It comes straight off the top.",
    "Restacking does no harm here.",
    "It comes straight off the top.",
  ]

  for _ in 0..5 { tab.press("right") }
  expect tab.texts(css("h2")) == ["Bay Hotel"] and tab.texts(css(".page-number")) == ["Page 4 of 4"]
  tab.press("left")
  expect tab.texts(css("h2")) == ["Hill School"]
  tab.press_in("Build sheet", "left")
  expect tab.texts(css("h2")) == ["Hill School"]
}

test "a stop's page shows what restacking crushes" {
  tab = opened("Route: Deli, Inn, Cafe\n10 flour Deli\n8 pasta Cafe\n8 crisps Inn")
  tab.click(role(:tab, "Deli"))
  expect tab.texts(css(".scene .stop-number")) == ["1", "3", "2", "2", "3", "3", "2"]
  expect tab.texts(css(".note"))
    == ["Crushed in the pile at stop 1: 48 kg on a layer that holds 40 kg"]
  expect tab.count(css(".all-clear")) == 0
  tab.click(css(".note"))
  expect tab.texts(css(".plate .caption")) == ["8 crisps", "8 pasta"]

  tab.click("Next page")
  expect tab.count(css(".plate")) == 0 and tab.count(css(".all-clear")) == 1
  expect tab.texts(css(".damage")) == ["Already crushed: the crisps on line 4."]
}

test "an arrow key on a tab turns just one page" {
  tab = open_tab("/")
  tab.press_in(role(:tab, "The proof"), "right")
  expect tab.texts(css("h2")) == ["Corner Deli"]
}

test "a queried pallet is never given the all-clear at a stop" {
  tab = opened("8 flour @1\n8 anvils @2")
  tab.click("Next page")
  expect tab.count(css(".doubt")) == 1 and tab.count(css(".all-clear")) == 0
}

test "the book falls back a page if its stop is deleted" {
  tab = open_tab("/")
  tab.click(role(:tab, "Bay Hotel"))
  tab.type("Build sheet", "Route: Deli, Inn\n8 flour Deli")
  expect tab.texts(css("h2")) == ["Inn"] and tab.is_visible("It's empty by now.")
  tab.type("Build sheet", "")
  expect tab.texts(css("h2")) == ["Nothing to read yet"]
}

test "the driver's steps go from the top down" {
  sheet = """
    Route: Corner Deli, Hill School
    Pallet A
    8 flour for Deli
    8 tinned tomatoes for School
    8 pasta for Deli
    """

  tab = opened(sheet)
  tab.click(role(:tab, "Corner Deli"))
  expect tab.texts(css(".instructions li")) == [
    "Deliver 8 pasta (48 kg).",
    "Lift off 8 tinned tomatoes (80 kg), into a pile beside the pallet.",
    "Deliver 8 flour (96 kg).",
    "Put back 8 tinned tomatoes (80 kg).",
  ]

  tab.press_in("Build sheet", "ctrl+end")
  tab.paste("Build sheet", "\n8 crisps for School\n6 crisps for School")
  expect tab.texts(css(".instructions li")) == [
    "Lift off 6 crisps, then 8 crisps (21 kg), into a pile beside the pallet.",
    "Deliver 8 pasta (48 kg).",
    "Lift off 8 tinned tomatoes (80 kg), onto the same pile.",
    "Deliver 8 flour (96 kg).",
    "Put back 8 tinned tomatoes, then 8 crisps, then 6 crisps (101 kg).",
  ]
}

test "each figure of a queried pallet says that it leaves out what's queried" {
  set_time_limit(120s)
  tab = opened(
    "Pallet A\n8 eggs stop 2\n10 flour stop 2\n8 anvils stop 1\nPallet B\n8 pasta stop 1"
  )
  expect tab.texts(css(".gloss"))[0]
    == "1200 × 1000 mm, 590 mm tall, 205 kg, without what's queried"
  tab.click(css(".note"))
  expect tab.has_text(css(".plate"), "This leaves out the lines that are queried.")

  tab.click("Next page")
  expect tab.texts(css(".page-head .small-caps, h2")) == ["On the road", "Stop 1"]
  expect tab.texts(css(".standfirst"))
    == ["8 cartons to deliver, and none in the way, leaving out what's queried."]
  expect tab.texts(css("[aria-label='Pallet A'] .work p"))
    == ["It has nothing for this stop, and stays in the van."]
}
