// Adds titles, and finds the one that a spelling stands for.
part of state

// Adds a title unless it's there already, and returns it as it was first spelled.
pub fn State.add_title(edit self, name: Text) -> Title fails Refusal {
  // A spelling that stands for a saved title gets that title.
  claim every key: Text {
    if (old self).is_called(key, name) { succeeds and (old self).titles.row(key) == result }
  }

  // Any other is added, if there's something left of it and it looks like no saved title.
  spec is_new = (old self).titles.row(title_key(name)) is none
    and not look_of(name).is_empty()
    and every key: Text { not (old self).looks_like(key, name) }
  claim if is_new {
    succeeds and result.name == name and @titles.row(title_key(name)) == result
  } else {
    identical(self, old self)
  }

  if @saved_key(name) is some(key) { return @title(key) }
  @titles.insert(title_key(name), Title { name })
  Title { name }
}

pub fn State.title(self, key: Str) -> Title {
  @titles.get(key) else panic("a title is never removed")
}

// Returns a title's key. An unknown title is refused, or a misspelled one would seem to be all
// free.
pub fn State.find_title(self, name: Str) -> Text fails Refusal {
  claim succeeds == any key: Text { @is_called(key, name) }
  claim if succeeds { @is_called(result, name) }

  @saved_key(name) else fail Refusal.unknown_title(name)
}

// Returns the key of the title that this spelling stands for, or none if it would be a new one.
fn State.saved_key(self, name: Str) -> Text? fails Refusal {
  claim (succeeds and result is not none) == any key: Text { @is_called(key, name) }
  claim if succeeds and result is some(key) { @is_called(key, name) }

  key = title_key(name)
  if @titles.has(key) { return key }

  look = look_of(name)
  keys = @titles.all_with_key(it => it.look, look).keys()
  prove every other: Text { keys.has(other) == @looks_like(other, name) }
  prove if keys.size > 1 {
    keys[0] != keys[1] and @looks_like(keys[0], name) and @looks_like(keys[1], name)
  }

  match keys {
    [] => if look.is_empty() { fail Refusal.blank_title } else { none }
    [only] => only
    twins => fail Refusal.unclear_title(twins.map(twin => @title(twin)))
  }
}

// A spelling stands for the title that's saved under its key, or else for the only one that looks
// like it.
pub spec fn State.is_called(self, key: Str, name: Str) -> Bool {
  if @titles.row(title_key(name)) is not none { return key == title_key(name) }
  @looks_like(key, name) and every other: Text {
    if @looks_like(other, name) { other == key }
  }
}

spec fn State.looks_like(self, key: Str, name: Str) -> Bool {
  @titles.row(key) is some(title) and look_of(title.name) == look_of(name)
}
