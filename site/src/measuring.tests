import test_tabs { css, open_tab, wait }
import ./helpers { enter, lane_counts, open_empty_floor }

with test_tabs

test "the box's parts add up to what's needed" {
  tab = open_tab("/")
  tab.click("Use these detours")
  enter(tab, "In each tower", "20")
  expect tab.texts(css(".box li"))
    == ["Lines 215", "Detours 62", "Pushes, joints 4", "Towers 60", "Needed in all 341"]
  expect tab.is_visible("9 dominoes to spare")
  enter(tab, "In the box", "340")
  expect tab.is_visible("1 domino short")
}

// With 20 spare, tower 3 gets 10 to catch up with tower 1, and then each gets 5.
test "with a small box, the advice uses what there is and says what's missing" {
  tab = open_tab("/")
  enter(tab, "In the box", "266")
  expect tab.is_visible("To fall together, they'd need 42 dominoes more than the box holds.")
  expect tab.texts(css(".change")) == ["B +5", "C +15"]
  tab.click("Use these detours")
  expect tab.is_visible("0 dominoes to spare") and tab.is_visible("The towers fall 0.84 s apart")
  expect not tab.is_visible("Use these detours")
}

test "a box that's too small for the lines themselves gets no suggestion" {
  tab = open_tab("/")
  enter(tab, "In the box", "200")
  expect tab.is_visible("46 dominoes short") and not tab.is_visible("Use these detours")
}

test "a slower trial changes the times, and not the counts" {
  tab = open_tab("/")
  enter(tab, "Dominoes in trial", "21")
  enter(tab, "Seconds", "2")
  expect tab.is_visible("10.0 dominoes a second") and tab.is_visible("Tower 2 · 8.90 s")
  expect lane_counts(tab)[0] == "A 13"
}

test "wider spacing takes fewer dominoes, and a wider floor takes more" {
  tab = open_tab("/")
  enter(tab, "Spacing, mm", "50")
  expect lane_counts(tab)[0] == "A 6"
  enter(tab, "Floor width, cm", "480")
  expect lane_counts(tab)[0] == "A 13"
}

test "an entry that makes no sense is turned down" {
  set_time_limit(120s)
  text = each("", "0", "-3", "soon", "1000000")
  tab = open_tab("/")
  for field in ["Seconds", "Dominoes in trial", "In the box", "Spacing, mm"] {
    enter(tab, field, text)
  }

  expect tab.is_visible("Tower 2 · 3.56 s") and tab.is_disabled("Undo")
}

test "each entry takes both ends of its range, and the run keeps its last good value beyond them" {
  set_time_limit(120s)
  (field, ends) = each(
    ("In the box", [("1", "0"), ("99999", "100000")]),
    ("In each tower", [("0", "-1"), ("999", "1000")]),
    ("Floor width, cm", [("120", "119"), ("600", "601")]),
    ("Spacing, mm", [("15", "14"), ("60", "61")]),
    ("Dominoes in trial", [("5", "4"), ("999", "1000")]),
    ("Seconds", [("0.1", "0.09"), ("99", "99.01")]),
  )

  tab = open_empty_floor()
  for (end, beyond) in ends {
    for text in [end, beyond] { enter(tab, field, text) }

    tab.reload()
    expect tab.value(field).to_float() == end.to_float()
  }
}

test "the stopwatch times the trial, unless it's stopped at once" {
  tab = open_tab("/")
  tab.click("Start the stopwatch")
  wait(1450ms)
  tab.click("Stop the stopwatch")
  expect tab.value("Seconds") == "1.45" and tab.is_visible("20.0 dominoes a second")
  tab.click("Start the stopwatch")
  tab.click("Stop the stopwatch")
  expect tab.value("Seconds") == "1.45"
  expect tab.is_visible("A trial has to take from 0.1 to 99 seconds. Time it again.")
}

test "a detour that no longer has room is cut short, and the page says so" {
  tab = open_tab("/")
  tab.press_in("Detour on line A", "pageup")
  enter(tab, "Spacing, mm", "50")
  expect tab.is_visible("There's less room now, so the detour was shortened on A.")
  enter(tab, "Spacing, mm", "25")
  expect lane_counts(tab)[0] == "A 13"
}
