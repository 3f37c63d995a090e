import test_tabs { BrowserTab, css }
import ../playing { open, stake_all_on_the_run, upset_iunu }
import ../reading { corners_in, drawn, numbers_after }

// A mouth whose middle hangs below its ends smiles, and brows that dip toward the nose frown.
data Expression { smile: F64, is_open: Bool, frown: F64 }

fn expression_of(tab: BrowserTab, face: Str) -> Expression {
  lips = drawn(tab, "{face} .mouth", "d")
  points = corners_in(lips)
  ends = (points[0].y + points[points.size - 1].y) / 2.0
  smile = if points.size == 3 { points[1].y - ends } else { 0.0 }

  // One brow is the other's mirror image.
  frown = dip_of(tab, "{face} [transform='scale(1 1)'] .line")
  expect dip_of(tab, "{face} [transform='scale(-1 1)'] .line") == frown
  Expression { smile, is_open: lips.ends_with("Z"), frown }
}

// How far a brow's inner end is below its outer one. It's a level line that's then turned.
fn dip_of(tab: BrowserTab, brow: Str) -> F64 {
  (from, some(to)) = drawn(tab, brow, "d").cut_text(" H ") else panic("a brow is a level line")
  ends = [corners_in(from)[0].x, to.to_float() else panic("it has no end")]
  (inner, outer) = if ends[0].abs() < ends[1].abs() {
    (ends[0], ends[1])
  } else {
    (ends[1], ends[0])
  }

  expect inner > 0.0
  (inner - outer) * numbers_after("rotate(", drawn(tab, brow, "transform"))[0].to_radians().sin()
}

test "every face shows its owner's mood, on the map and on the papyrus" with test_tabs {
  set_time_limit(4m)
  tab = upset_iunu()
  var seen = Map<Mood, Expression>()
  for i, line in tab.texts(css(".mood")) {
    mood = Mood.from_name(line.cut_last(' ').1 else "") else panic("that's no mood")
    villager = ".villagers > g:nth-child({i + 1}) .villager"
    for place in [villager, "aside li:nth-child({i + 1})"] {
      expression = expression_of(tab, "{place} .mood-{mood.name}")
      expect seen.get_or_insert(mood, expression) == expression
    }

    expect (tab.count(css("{villager} .cheering")) == 1) == (mood == :delighted)
    expect (tab.count(css("{villager} .shaking")) == 1) == (mood is :angry | :furious)
  }

  // The smile fades and the frown deepens with each mood, and only the extremes open their mouths.
  faces = Mood.all.map(mood => seen.get(mood) else panic("nobody is {mood.name}"))
  [delighted, content, grumbling, angry, furious] = faces else panic("there are five moods")
  expect delighted.smile > content.smile > 0.0 and grumbling.smile == 0.0
  expect 0.0 > angry.smile > furious.smile
  expect delighted.frown < content.frown <= 0.0 < grumbling.frown < angry.frown < furious.frown
  expect faces.map(face => face.is_open) == [true, false, false, false, true]
}

test "no two moods share a saying" {
  people: List<Person> = [:farmer(0), :farmer(1), :farmer(2), :farmer(3), :goatherd]
  sayings = Mood.all.flat_map(mood => people.map(person => saying(person, mood)))
  expect Set.of(sayings).size == 25
}

// The shape of a face's wig, and the class that colors its wig and its headband.
fn dress_of(tab: BrowserTab, owner: Str) -> (Text, Text) {
  classes = drawn(tab, "{owner} g:has(> .wig)", "class").split(' ').list()
  colors = classes.first_where(name => name.starts_with("look-")) else panic("it has no colors")
  (drawn(tab, "{owner} .wig", "d"), colors)
}

test "the goatherd has Hori's wig and headband, on the map and on the papyrus" with test_tabs {
  set_time_limit(3m)
  tab = open("/?flood=iunu-3")
  stake_all_on_the_run(tab)
  tab.click("Call farmers")
  for people in [".villagers > g", ".findings li"] {
    (tiye, hori, goatherd) =
      ("{people}:nth-child(3)", "{people}:nth-child(4)", "{people}:last-child")
    expect tab.has_text(css(hori), "Hori") and tab.has_text(css(goatherd), "oatherd")
    expect dress_of(tab, goatherd) == dress_of(tab, hori)
      and dress_of(tab, hori) != dress_of(tab, tiye)
  }
}
