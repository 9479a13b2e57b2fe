// Starting over, and getting back the run that it replaced.
import random
import test_tabs { BrowserTab, css, open_tab, wait }
import ./helpers {
  drag_through, enter, lane_counts, open_empty_floor, open_with, start_over, tap_with,
}
import ./rules/examples { Example }
import ./rules/sketches { the_pair }

with test_tabs

const bring_back = "Bring back my last run"

fn can_bring_back(tab: BrowserTab) -> Bool {
  tab.click("Start over")
  expect tab.is_visible("An empty floor")
  is_offered = tab.is_visible(bring_back)
  tab.press("escape")
  is_offered
}

// A fork with two towers, which its detours bring together.
fn open_own_run() -> BrowserTab {
  tab = open_empty_floor()
  drag_through(tab, [(200, 600), (800, 600)])
  for end in [(1600, 200), (1800, 1000)] { drag_through(tab, [(800, 600), end]) }
  tap_with(tab, "Tower", 1600, 200)
  tap_with(tab, "Tower", 1800, 1000)
  tab.click("Use these detours")
  tab
}

test "my run can be brought back, after looking at the examples and a reload" {
  tab = open_own_run()
  start_over(tab, "Three towers")
  start_over(tab, "An empty floor")
  tab.reload()
  start_over(tab, bring_back)
  expect lane_counts(tab) == ["A 23", "B 41", "C 41"]
  expect tab.is_visible("Both towers fall together!") and tab.is_visible("225 dominoes to spare")
}

test "it comes back with today's box, as one step to undo" {
  tab = open_own_run()
  start_over(tab, "Three towers")
  enter(tab, "In the box", "100")
  start_over(tab, "An empty floor")
  tab.reload()
  start_over(tab, bring_back)
  expect lane_counts(tab) == ["A 23", "B 41", "C 41"] and tab.is_visible("25 dominoes short")
  tab.click("Undo")
  expect lane_counts(tab).is_empty() and tab.is_disabled("Undo")
}

test "it comes back with today's trial and floor, and as much of its detours as there's room for" {
  tab = open_own_run()
  start_over(tab, "An empty floor")
  entries = [("Seconds", "2.00"), ("Spacing, mm", "60"), ("Floor width, cm", "120")]
  for (field, text) in entries { enter(tab, field, text) }

  start_over(tab, bring_back)
  expect entries.all(it => tab.value(it.0) == it.1)
  expect tab.is_visible("There's less room now, so the detour was shortened on B.")

  // The run that's kept still has the whole detour.
  for _ in 0..3 { tab.click("Undo") }

  start_over(tab, bring_back)
  expect lane_counts(tab) == ["A 23", "B 41", "C 41"]
}

test "an example is put aside only once it has been changed" {
  tab = open_tab("/")
  start_over(tab, "Two hands and a stray line")
  start_over(tab, "An empty floor")
  expect not can_bring_back(tab)
  start_over(tab, "Three towers")
  tab.click("Use these detours")
  start_over(tab, "An empty floor")
  expect can_bring_back(tab)
  start_over(tab, bring_back)
  expect lane_counts(tab)[1..3] == ["B 74", "C 74"]
}

test "a lone tower is a run of my own, and other measurements don't make one" {
  tab = open_tab("/")
  enter(tab, "Spacing, mm", "40")
  start_over(tab, "An empty floor")
  expect not can_bring_back(tab)
  tap_with(tab, "Tower", 600, 600)
  start_over(tab, "Three towers")
  expect can_bring_back(tab)
}

// One line of 19 dominoes is kept, and one of 39 is on the floor.
fn open_two_runs() -> BrowserTab {
  tab = open_empty_floor()
  drag_through(tab, [(200, 600), (700, 600)])
  start_over(tab, "An empty floor")
  drag_through(tab, [(200, 600), (1200, 600)])
  tab
}

test "two runs of mine change places, and neither is lost by Undo or Redo" {
  set_time_limit(120s)
  tab = open_two_runs()
  start_over(tab, bring_back)
  presses = each(0..3)
  for button in ["Undo", "Redo"][..presses] { tab.click(button) }

  tab.reload()
  shown = lane_counts(tab)
  start_over(tab, bring_back)
  expect shown + lane_counts(tab) == if presses == 1 { ["A 39", "A 19"] } else { ["A 19", "A 39"] }
}

test "undoing a slip in the menu puts back the run that was kept, and Redo replaces it again" {
  set_time_limit(120s)
  tab = open_with(the_pair())
  start_over(tab, "An empty floor")
  tab.reload()
  drag_through(tab, [(200, 600), (900, 600)])
  start_over(tab, "An empty floor")
  tab.click("Undo")
  expect lane_counts(tab) == ["A 27"]
  if each(false, true) {
    tab.click("Redo")
    expect lane_counts(tab).is_empty()
  } else {
    tab.reload()
    start_over(tab, bring_back)
    expect lane_counts(tab) == ["A 81", "B 41"]
  }

  start_over(tab, bring_back)
  expect lane_counts(tab) == ["A 27"]
}

test "if no run was kept before, the latest stays kept when starting over is undone" {
  tab = open_empty_floor()
  drag_through(tab, [(200, 600), (1200, 600)])
  start_over(tab, "Three towers")
  for _ in 0..2 { tab.click("Undo") }

  start_over(tab, bring_back)
  expect lane_counts(tab) == ["A 39"]
}

test "a run that's put aside in one tab can be brought back in another" {
  (tab, other) = (open_two_runs(), open_tab("/"))
  start_over(other, "Three towers")
  start_over(tab, bring_back)
  expect lane_counts(tab) == ["A 39"] and lane_counts(other) == ["A 39"]
}

test "the page says so if my run can't be stored, and keeps it until it's closed" {
  tab = open_two_runs()
  is_full = each(false, true)
  tab.set_storage_full(is_full)
  start_over(tab, "Three towers")
  wait(1m)
  expect tab.has_text(css("body"), "Your last run couldn't be stored on this device.") == is_full
  start_over(tab, bring_back)
  expect lane_counts(tab) == ["A 39"]
}

type Step = choose(Example) | bring_it_back | draw | stretch | resupply | reload

fn random_steps(seed: Int) -> List<Step> {
  var rng = random.new(u64(seed)), steps = List<Step>()
  kinds = Example.all.map(it => Step.choose(it))
    + [Step.bring_it_back, :bring_it_back, :draw, :draw, :stretch, :resupply, :reload]

  for _ in 0..12 { steps.push(kinds[rng.below(kinds.size)]) }

  steps + [Step.choose(:empty), :reload, :bring_it_back]
}

// A run is known here by its lanes, and is mine if I've changed them since I chose an example.
test "whatever I do, the menu has the last run of mine that it replaced" {
  set_time_limit(120s)
  steps = random_steps(each(0..4))
  tab = open_tab("/")
  var is_mine = false, kept: List<Text>? = none
  for i, step in steps {
    before = lane_counts(tab)
    match step {
      :choose(example) => {
        start_over(tab, example.title)
        if is_mine { kept = before }
        is_mine = false
      }
      :bring_it_back => {
        expect can_bring_back(tab) == (kept is not none)
        wanted = copy kept else continue
        start_over(tab, bring_back)
        expect lane_counts(tab) == wanted
        if is_mine { kept = before }
        is_mine = true
      }
      :draw => drag_through(tab, [(100 + i * 130, 60), (100 + i * 130, 140)])
      :stretch => if not before.is_empty() { tab.press_in("Detour on line A", "right") }
      :resupply => enter(tab, "In the box", "{100 + i}")
      :reload => tab.reload()
    }

    if step is :draw | :stretch and lane_counts(tab) != before { is_mine = true }
  }
}

// The run on the floor and the one that's kept, as a reload would find them.
fn both_runs(tab: BrowserTab) -> (Text?, Text?) {
  (tab.stored(:local, "plan"), tab.stored(:local, "last_run"))
}

test "whatever I choose from the menu, Undo and Redo go back and forth through both runs" {
  set_time_limit(120s)
  var rng = random.new(u64(each(0..4)))
  choices = Example.all.map(it => Text(it.title)) + [bring_back, bring_back]
  tab = open_two_runs()
  var versions: List<(Text?, Text?)> = [both_runs(tab)], at = 0
  for i in 0..16 {
    if at > 0 and rng.below(3) == 0 {
      tab.click("Undo")
      at -= 1
    } else if at + 1 < versions.size and rng.below(2) == 0 {
      tab.click("Redo")
      at += 1
    } else {
      if rng.below(3) == 0 {
        drag_through(tab, [(100 + i * 130, 60), (100 + i * 130, 140)])
      } else {
        start_over(tab, choices[rng.below(choices.size)])
      }

      // A choice that leaves the floor as it was isn't a step.
      if both_runs(tab).0 != versions[at].0 {
        at += 1
        versions = versions[..at] + [both_runs(tab)]
      }
    }

    expect both_runs(tab) == versions[at]
  }
}
