// Pushes that wait.
import test_tabs { BrowserTab, css, open_tab, wait }
import ./helpers {
  captions, clip_beats, drag_through, drawn, enter, finales, hold_through, lane_counts,
  open_empty_floor, open_with, start_over, tap_with, wait_entry,
}
import ./rules/sketches { the_pair }

with test_tabs

fn down_at(tab: BrowserTab, beat: Int) -> Int? {
  tab.type("Scrub", "{beat}")
  tab.texts(css(".down"))[0].cut(' ').0.to_int()
}

test "a wait brings the towers together, and takes no dominoes" {
  set_time_limit(120s)
  tab = open_with(the_pair())
  expect lane_counts(tab) == ["A 81", "B 41"] and finales(tab) == ["3.28 s", "1.68 s"]
  expect tab.is_visible("208 dominoes to spare") and tab.count(css(".offer")) == 1
  expect tab.value(wait_entry("A")) == "0.00" and tab.value(wait_entry("B")) == "0.00"
  enter(tab, wait_entry("B"), "1.60")
  expect finales(tab) == ["3.28 s", "3.28 s"] and tab.is_visible("Both towers fall together!")
  expect tab.is_visible("208 dominoes to spare") and tab.count(css(".offer")) == 0
  expect clip_beats(tab, 2) == (40, 81) and tab.is_visible("1.60 s to 3.24 s")
  expect [39, 40, 41].map(beat => down_at(tab, beat)) == [some(40), some(42), some(44)]
  tab.set_printing(each(false, true))
  expect captions(tab) == ["Push", "Push after 1.60 s"]
}

test "half a beat rounds up, and the advice makes up the rest" {
  tab = open_with(the_pair())
  enter(tab, wait_entry("B"), "0.50")
  expect tab.value(wait_entry("B")) == "0.50" and captions(tab) == ["Push", "Push after 0.52 s"]
  expect finales(tab) == ["3.28 s", "2.20 s"] and tab.texts(css(".change")) == ["B +27"]
  expect tab.is_visible("With these detours they fall together, with 181 dominoes to spare.")
  enter(tab, "In the box", "160")
  expect tab.is_visible("To fall together, they'd need 9 dominoes more than the box holds.")
  expect tab.texts(css(".change")) == ["B +18"]
  expect tab.is_visible("With these detours they fall 0.36 s apart, with 0 dominoes to spare.")
}

test "a wait that's too long gets a detour on the other line, and is left as it is" {
  tab = open_with(the_pair())
  enter(tab, wait_entry("B"), "2")
  expect finales(tab) == ["3.28 s", "3.68 s"] and tab.texts(css(".change")) == ["A +10"]
  expect tab.is_visible("With these detours they fall together, with 198 dominoes to spare.")
  tab.click("Use these detours")
  expect finales(tab) == ["3.68 s", "3.68 s"] and tab.value(wait_entry("B")) == "2"
}

test "a new trial changes a wait's beats, and not its seconds" {
  tab = open_with(the_pair())
  enter(tab, wait_entry("B"), "1.60")
  enter(tab, "Seconds", "1.45")
  expect captions(tab) == ["Push", "Push after 1.60 s"] and tab.value(wait_entry("B")) == "1.60"
  expect finales(tab) == ["4.10 s", "3.70 s"] and tab.texts(css(".change")) == ["B +8"]
  expect tab.is_visible("With these detours they fall together, with 200 dominoes to spare.")
}

test "the clock starts at 0, though every push waits" {
  tab = open_with(the_pair())
  enter(tab, wait_entry("A"), "1")
  enter(tab, wait_entry("B"), "2.60")
  expect down_at(tab, 24) == 0 and tab.texts(css(".clock")) == ["0.96 s"]
  expect down_at(tab, 25) == 1 and tab.texts(css(".fell .caption")) == ["Push after 1.00 s"]
  expect finales(tab) == ["4.28 s", "4.28 s"]
  tab.click("Stand them up")
  tab.click("Topple")
  wait(900ms)
  expect tab.is_visible("0 of 142 down")
  wait(1100ms)
  expect [1, 2].map(line => drawn(tab, line, "fallen")) == [24, 0]
  wait(3s)
  expect tab.is_visible("142 of 142 down")
}

test "a wait moves the place where two fronts meet" {
  tab = open_tab("/")
  start_over(tab, "Two hands and a stray line")
  enter(tab, wait_entry("B"), "0.40")
  expect finales(tab) == ["2.56 s", "2.28 s", "never falls"]
  expect tab.texts(css(".piece-list tr:has(.tone-2) td"))[4..]
    == ["1.08 s to 2.20 s", "Meets head on, 28 + 23"]
  expect tab.texts(css(".lane.stray .letter")) == ["F"]
  enter(tab, wait_entry("B"), "0.68")
  expect tab.is_visible("2 of the 3 towers fall together")
    and tab.is_visible("132 dominoes to spare")
}

test "a wait goes from 0 to 10 seconds in hundredths, and anything else is refused" {
  set_time_limit(120s)
  tab = open_with(the_pair())
  enter(tab, wait_entry("B"), "0.01")
  expect finales(tab) == ["3.28 s", "1.68 s"] and captions(tab) == ["Push", "Push"]
  enter(tab, wait_entry("B"), "10")
  for text in ["10.01", "-1", "soon", "", "0.505"] {
    enter(tab, wait_entry("B"), text)
    expect finales(tab) == ["3.28 s", "11.68 s"]
  }

  tab.click("Undo")
  expect tab.value(wait_entry("B")) == "0.01"
}

test "a wait is part of the run, until its push is erased" {
  set_time_limit(120s)
  tab = open_with(the_pair())
  enter(tab, wait_entry("B"), "1.60")
  waiting: List<Text> = ["Push", "Push after 1.60 s"]
  tab.click("Undo")
  expect captions(tab) == ["Push", "Push"] and tab.value(wait_entry("B")) == "0.00"
  tab.click("Redo")
  expect captions(tab) == waiting
  tab.reload()
  expect captions(tab) == waiting
  tab.click("Move")
  drag_through(tab, [(1150, 900), (1150, 1000)])
  expect captions(tab) == waiting and tab.has_text(css(".waits"), "115 cm across, 100 cm down")
  start_over(tab, "Three towers")
  expect captions(tab) == ["Push"]
  start_over(tab, "Bring back my last run")
  expect captions(tab) == waiting and tab.value(wait_entry("B")) == "1.60"
  tap_with(tab, each("Erase", "Tower"), 1150, 1000)
  expect tab.count(css(".push-wait")) == 1
  tap_with(tab, "Push", 1150, 1000)
  expect captions(tab) == ["Push", "Push"] and tab.value(wait_entry("B")) == "0.00"
}

test "an example with only a wait changed is put aside" {
  tab = open_tab("/")
  enter(tab, "Wait, s", "0.01")
  start_over(tab, "An empty floor")
  start_over(tab, "Bring back my last run")
  expect tab.value("Wait, s") == "0.01"
}

// The front takes 14 beats to get to the fork.
test "a push that a front gets to before its hand falls once, then, and its entry says so" {
  tab = open_tab("/")
  tap_with(tab, "Push", 480, 600)
  enter(tab, wait_entry("B"), "0.56")
  expect finales(tab) == ["2.52 s", "3.56 s", "2.12 s"] and tab.count(css(".overtaken")) == 0
  enter(tab, wait_entry("B"), "3")
  expect finales(tab) == ["2.52 s", "3.56 s", "2.12 s"]
  expect tab.texts(css(".overtaken")) == ["A front topples it first, at 0.56 s."]
  expect captions(tab) == ["Push", "Push after 3.00 s"]
  expect down_at(tab, 14) == 15 and down_at(tab, 75) == 212
}

test "the warning of a toppled push follows a drag, and the note by its entry waits until it's let go" {
  tab = open_empty_floor()
  drag_through(tab, [(150, 600), (1150, 600)])
  tap_with(tab, "Push", 1150, 600)
  enter(tab, css(".push-wait:last-child input"), "3")
  expect tab.count(css(".caution")) == 1
  tab.click("Move")
  hold_through(tab, [(1150, 600), (2250, 600)])
  expect lane_counts(tab) == ["A 83"] and tab.count(css(".caution")) == 0
  expect tab.texts(css(".overtaken")) == ["A front topples it first, at 1.60 s."]
  tab.pointer_up()
  expect tab.count(css(".overtaken")) == 0
}

test "a long wait is made up by long detours, where there's floor for them" {
  set_time_limit(120s)
  tab = open_empty_floor()
  enter(tab, "In the box", "900")
  for (from, to, y) in [(350, 2150, 200), (950, 1750, 600), (850, 1750, 1000)] {
    tab.click("Draw")
    drag_through(tab, [(from, y), (to, y)])
    tap_with(tab, "Push", from, y)
    tap_with(tab, "Tower", to, y)
  }

  expect lane_counts(tab) == ["A 69", "B 29", "C 33"]
  enter(tab, wait_entry("A"), "4.8")
  expect tab.texts(css(".change")) == ["B +160", "C +156"]
  tab.click("Use these detours")
  expect finales(tab) == ["7.60 s", "7.60 s", "7.60 s"] and tab.is_visible("423 dominoes to spare")
}

test "each entry says which push it's for, and rings it on the screen while it has the focus" {
  tab = open_with(the_pair())
  tap_with(tab, "Push", 400, 1000)
  enter(tab, "Floor width, cm", "480")
  expect tab.texts(css(".push-wait p")) == [
    "Push at A 30 cm across, 60 cm down",
    "Push at B 230 cm across, 180 cm down",
    "Push with no line 80 cm across, 200 cm down",
  ]

  expect tab.count(css(".ring")) == 0
  tab.focus(wait_entry("A"))
  tab.press("tab")
  expect tab.is_focused(wait_entry("B")) and tab.attribute(css(".ring"), "cx") == "1150"
  tab.set_printing(true)
  expect not tab.is_visible(css(".ring")) and not tab.is_visible(css(".waits"))
}

test "the ring goes with its entry, when another tab erases the push" {
  tab = open_with(the_pair())
  tab.focus(wait_entry("B"))
  expect tab.count(css(".ring")) == 1
  tap_with(open_tab("/"), "Erase", 1150, 900)
  expect tab.count(css(".ring")) == 0
}

test "a finger can reach each entry on a phone" {
  tab = open_empty_floor(has_touch: true)
  start_over(tab, "Two hands and a stray line")
  tab.resize(360, 740)
  tab.tap(wait_entry("B"))
  expect tab.is_focused(wait_entry("B")) and not tab.overflows_horizontally(css("html"))
}
