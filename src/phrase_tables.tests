// Rulebooks for tests, which differ from the built-in one only in their phrases.
import ./rulebook { Phrase, Rulebook }

// An admin's table, in which strong wind needs half of an area to be told of.
pub fn without_some_strong_winds() -> Rulebook {
  book = rulebook.standard()
  Rulebook { ..book, phrases: book.phrases.filter(phrase => phrase.text != "some strong winds") }
}

// A table that has nothing to say of fine weather.
pub fn only_three_phrases() -> Rulebook {
  book = rulebook.standard()
  Rulebook {
    ..book,
    phrases: book.phrases.filter(it => it.text is "rain" | "strong winds" | "hot"),
  }
}

// What a drawn rulebook does with one of the standard phrases.
pub type Tweak = keep | drop | flip_quiet | add_change_text | cover(rulebook.Coverage)

pub fn tweaked(tweaks: [Tweak]) -> Rulebook {
  book = rulebook.standard()
  var phrases = List<Phrase>()
  for i, phrase in book.phrases {
    is_elements_first = not phrases.any(other => other.when.element == phrase.when.element)
    phrases.push(match if tweaks.is_empty() { Tweak.keep } else { tweaks[i % tweaks.size] } {
      :drop if not is_elements_first => continue
      :keep | :drop => phrase
      :flip_quiet => Phrase { ..phrase, is_quiet: not phrase.is_quiet }
      :add_change_text => Phrase { ..phrase, change_text: "turning {phrase.text}" }
      :cover(coverage) => Phrase { ..phrase, coverage }
    })
  }

  Rulebook { ..book, phrases }
}

pub fn built_in_admins_and_drawn(tweaks: [Tweak]) -> List<Rulebook> {
  [rulebook.standard(), without_some_strong_winds(), tweaked(tweaks)]
}
