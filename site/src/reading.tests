// These give the page a saved plan, and read back all that it says about it.
import json
import test_tabs { css, open_tab }
import ./helpers { drawn, lane_counts, open_with, start_over }
import ./rules/advice { advise }
import ./rules/layout { Layout }
import ./rules/models { topple_one_by_one }
import ./rules/sketches { random_sketch }
import ./rules/supplies { Supplies }
import ./rules/words

with test_tabs

fn numbers(texts: [Text]) -> List<Int> {
  texts.flat_map(text => text.words().list().filter_map(word => word.to_int()))
}

test "a line is marked in every place, just if the slow model leaves it standing" {
  saved = random_sketch(each(23, 26, 30, 39)).plan(Supplies {})
  run = Layout(saved).design.network()
  model = topple_one_by_one(run)
  var strays = List<Int>(), at: Int = run.roles.size
  for i, link in run.links {
    if model[at] is none { strays.push(saved.lines[i].number) }
    at += link.pieces
  }

  names = strays.sorted().map(number => words.line_name(number))
  expect 0 < names.size < saved.lines.size
  marks = List<Text>.filled(names.size, "Nothing topples it")
  tab = open_with(saved)
  expect tab.texts(css(".tag.stray .name")).sorted() == names
  expect tab.texts(css(".lane.stray .letter")) == names
  expect tab.texts(css(".lane.stray .ending")) == marks
  expect tab.texts(css(".piece-list tr:has(.stray) .letter")) == names
  expect tab.texts(css(".piece-list .stray")) == marks
  expect tab.count(css(".line.stray")) == names.size
  expect tab.has_text(css(".caution.stray"), " {words.listed(names)}. Draw a line")
}

test "the run that comes of taking the advice is the one that was offered" {
  saved = random_sketch(each(24, 42, 52)).plan(Supplies {})
  design = Layout(saved).design
  offered = advise(design).suggestion else panic("there's no advice to take")
  tab = open_with(saved)
  offer = tab.texts(css(".offer"))
  tab.click("Use these detours")
  tab.reload()

  // What's on the floor is counted from the picture.
  counts = saved.lines.map(line => drawn(tab, line.number, "standing"))
  expect counts == offered.network().links.map(link => Int(link.pieces))
  towers = saved.spots.count(spot => spot.role == :tower)
  spare = 350 - counts.sum() - (saved.spots.size - towers) - 9 * towers
  expect spare >= 0 and tab.texts(css(".box h2")) == ["{words.dominoes(spare)} to spare"]
  expect numbers(tab.texts(css(".piece-list td:nth-child(2)"))).sum() == counts.sum()
  headline = tab.texts(css(".finale h2"))[0]
  result = headline.strip_prefix("The towers fall ") else "together"
  expect offer == ["With these detours they fall {result}, with {words.dominoes(spare)} to spare."]
  expect not tab.is_visible("Use these detours")
}

const unreadable = "Your saved run couldn't be read, so this is an example."

test "the page says when the saved run couldn't be read, and not on a first visit" {
  tab = open_tab("/")
  expect not tab.is_visible(unreadable)
  example = lane_counts(tab)
  tab.store(:local, "plan", `{broken`)
  tab.reload()
  expect lane_counts(tab) == example and tab.is_visible(unreadable)
}

test "however a saved run is damaged, the notice is there just while the example stands in for it" {
  set_time_limit(120s)
  whole = json.encode(random_sketch(24).plan(Supplies {}))
  text = each(
    whole,
    "",
    "[]",
    whole.first_bytes(whole.size / 2),
    whole.replace(`"from":0`, `"from":99`),
    whole.replace(`"box":350`, `"box":0`),
  )

  tab = open_tab("/")
  example = lane_counts(tab)
  tab.store(:local, "plan", text)
  tab.reload()
  expect (lane_counts(tab) == example) == (text != whole)
  expect tab.is_visible(unreadable) == (text != whole)

  // It's no longer the example that's shown, whether or not the change can be saved.
  tab.set_storage_full(each(false, true))
  start_over(tab, "An empty floor")
  expect not tab.is_visible(unreadable)
}
