// Tests of finding a title among the twins that old data may have.
import random
import unicode
import ../typing { retyped }

// Saves titles as the builds did that took look-alikes for different books.
fn with_old_titles(names: [Text]) -> State {
  var state = State {}
  for name in names {
    key = unicode.name_key(name)
    if not state.titles.has(key) { state.titles.insert(key, Title { name }) }
  }

  state
}

test "each saved twin is found as it always was, and no spelling adds another" (seed: Int) {
  var rng = random.new(seed)
  saved = with_old_titles(List.filled_by(rng.between(1, 4), _ => retyped("É-a", edit rng)))
  titles = saved.titles.all().values()
  var state = copy saved
  for title in titles {
    expect state.add_title(unicode.nfd(unicode.upper(title.name))) == title
  }

  name = retyped("É-a", edit rng)
  if saved.titles.get(unicode.name_key(name)) is some(title) {
    expect state.add_title(name) == title
  } else if titles is [only] {
    expect state.add_title(name) == only
  } else {
    expect state.add_title(name) fails Refusal.unclear_title(twins) and twins == titles
  }

  expect state.titles.all().values() == titles
}

test "a saved title of which nothing is left can still be found" {
  var state = with_old_titles(["\u{200b}"])
  expect state.find_title(each("\u{200b}", "\u{ad}")) == "\u{200b}"
  expect state.add_title("\u{200b}") == Title { name: "\u{200b}" }

  twins = with_old_titles(["\u{200b}", "\u{feff}"])
  expect twins.find_title("\u{feff}") == "\u{feff}"
  expect twins.find_title("\u{ad}") fails Refusal.unclear_title(_)
}
