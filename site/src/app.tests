import test_tabs { css, open_tab, role }
import ./views/steps { open_folder, opened }

with test_tabs

test "the first screen is a sample, marked up" {
  tab = open_tab("/")
  expect tab.texts(css(".stamp")) == ["To correct", "To correct", "Sound"]
  expect tab.texts(css(".typed mark"))
    == ["8 eggs for Hill School", "8 pasta for Corner Deli", "4 apples for Hill School"]

  // The eggs carry 48 + 96 + 9 kg. The apples weigh 52 kg, and the oil 147.2 kg.
  expect tab.texts(css(".note")) == [
    "Crushed: 153 kg on a layer that holds 96 kg",
    "Buried: stop 1 is under 199.2 kg for later stops",
    "Buried: stop 2 is under 147.2 kg for later stops",
  ]
}

test "the example in README.md goes as it says" {
  set_time_limit(120s)
  cartons = """
    flour 400x300x200 12kg holds 90kg
    pasta 400x300x220 6kg holds 30kg
    eggs: 40 × 30 × 24 cm, 7.5 kg, max 12 kg
    """

  sheet = """
    Route: Corner Deli, Hill School

    Pallet A euro
    8 flour for Hill School
    8 eggs
    8 flour
    pasta x8 -> deli   # a remark
    """

  tab = open_tab("/")
  open_folder(tab, "My sheets")
  tab.click(role(:tab, "Cartons"))
  tab.type("Carton list", cartons)
  tab.click(role(:tab, "Sheet"))
  tab.type("Build sheet", sheet)
  expect tab.texts(css(".stamp")) == ["To correct"] and tab.texts(css(".typed mark")) == ["8 eggs"]
  expect tab.texts(css(".note")) == ["Crushed: 144 kg on a layer that holds 96 kg"]
  expect tab.texts(css(".offer p")) == ["Swap lines 5 and 6? That makes the pallet sound."]

  tab.click("Accept the swap of lines 5 and 6")
  expect tab.value("Build sheet") == sheet.replace("8 eggs\n8 flour", "8 flour\n8 eggs")
  expect tab.texts(css(".stamp")) == ["Sound"] and tab.is_visible("Passed for loading")
  expect tab.is_visible("Undo the swap of lines 5 and 6")

  tab.press("right")
  expect tab.texts(css("h2, .standfirst"))
    == ["Corner Deli", "8 cartons to deliver, and none in the way."]
  expect tab.texts(css(".instructions li")) == ["Deliver 8 pasta (48 kg)."]
}

test "each pallet is drawn from its own lines" {
  tab = open_tab("/")
  expect tab.attribute(css("[aria-label='Pallet B'] .vignette svg"), "aria-label")
    == "From the bottom up: 8 pasta, 4 apples, 16 olive oil"
  expect tab.texts(css("[aria-label='Pallet B'] .vignette .stop-number")) == ["1", "2", "3"]
  expect tab.texts(css(".vignette .accent-faulty")) == ["2", "1", "2"]
  expect tab.texts(css(".vignette .crushed")) == ["2"]
}

test "each line says how it was read" {
  tab = opened("Route: Inn, Deli\nPallet Z euro\ntinned tomato x8 deli\n4 eggs inn")
  expect tab.texts(css(".gloss")) == [
    "1 Inn · 2 Deli",
    "1200 × 800 mm, 520 mm tall, 135 kg",
    "8 × tinned tomatoes, 80 kg, stop 2",
    "4 × eggs, 30 kg, stop 1",
  ]
}

test "a queried line holds its pallet back until it's corrected" {
  tab = opened("8 flour stop 2\n8 egs stop 1")
  expect tab.texts(css(".stamp")) == ["Queried"] and tab.texts(css(".typed mark")) == ["egs"]
  expect tab.texts(css(".query")) == ["Query. “egs” isn't in the carton list. Do you mean “eggs”?"]
  tab.type("Build sheet", "8 flour stop 2\n8 eggs stop 1")
  expect tab.texts(css(".stamp")) == ["Sound"]
}

test "the layer that passes the height or the weight limit is the one underlined" {
  tab = opened(
    "20 olive oil @1\n".repeat(3) + "20 olive oil  @1\n8 flour @1\n7 flour @1\n6 flour @1"
  )
  expect tab.count(css(".typed mark")) == 2
  expect tab.texts(css(".under-too_tall")) == ["7 flour @1"]
  expect tab.texts(css(".margin")).find_where(note => note.starts_with("Too heavy")) == 3
}

test "the sheet is still there after a reload" {
  tab = opened("8 flour stop 2")
  tab.reload()
  expect tab.value("Build sheet") == "8 flour stop 2"
}

test "her work is saved where it outlasts a crash, with what an older page had saved" {
  older = `{"folder":"own","jobs":[["own",{"sheet":"8 jam @1","cartons":"jam 400x300x200 9 90"}]]}`
  tab = open_tab("/")
  tab.store(:local, "desk", older)
  tab.reload()
  expect tab.value("Build sheet") == "8 jam @1"

  tab.type("Build sheet", "6 jam @1")
  tab.reload()
  expect tab.texts(css(".gloss")) == ["6 × jam, 54 kg, stop 1"]
  expect tab.stored(:unsent, "desk") is some(saved) and saved.contains("6 jam @1")
}

test "the proof follows the sheet even if the browser can't save it" {
  tab = opened("8 flour stop 2")
  tab.set_storage_full(true)
  tab.type("Build sheet", "18 flour stop 2")
  expect tab.texts(css(".stamp")) == ["To correct"]
}

test "the page fits a phone" {
  tab = open_tab("/")
  tab.resize(390, 800)
  tab.click(css("[aria-label='Pallet A'] .note"))
  for target in [
    "Cartons",
    "House limits",
    "Next page",
  ] {
    tab.click(target)
    expect not tab.overflows_horizontally(css("html"))
      and not tab.overflows_horizontally(css(".copy"))
  }
}

test "no run of clicks and keys makes the page panic" {
  set_time_limit(120s)
  open_tab("/").run_random_steps(60)
}
