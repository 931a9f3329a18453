// Whether two names that were typed or pasted stand for the same thing.
import text_search
import unicode

// They differ at most in case, spaces, punctuation and characters that can't be seen.
pub fn is_same_name(a: Str, b: Str) -> Bool { name_key(a) == name_key(b) }

// The genus and the epithet name a species, and the genus is often cut to its initial. What follows
// them, such as "var. acephala" or "L.", makes no difference to what it crosses with.
pub fn is_same_species(a: Str, b: Str) -> Bool {
  (one, other) = (botanical_words(a), botanical_words(b))
  (genus, other_genus) = (one.first() else "", other.first() else "")
  one.get(1) == other.get(1)
    and (genus == other_genus
      or is_initial_of(genus, other_genus)
      or is_initial_of(other_genus, genus))
}

fn name_key(name: Str) -> Text {
  unicode.name_key(unicode.split_where(name, c => is_unseen(c) or is_separator(c)).join(""))
}

// The second is a Braille cell with no dots.
fn is_unseen(c: Char) -> Bool { unicode.is_default_ignorable(c) or c == '\u{2800}' }

// Unicode doesn't count those last four as punctuation, but people type them for an apostrophe or
// a hyphen.
fn is_separator(c: Char) -> Bool {
  label = unicode.category(c).label
  label.starts_with("P") or label.starts_with("Z") or label == "Cc" or c is '´' | '`' | 'ʼ' | '−'
}

// This drops accents, which Latin doesn't have, and the "x" that marks a hybrid. Any punctuation
// ends a word, even a hyphen.
fn botanical_words(name: Str) -> List<Text> {
  visible = unicode.split_where(name, unicode.is_default_ignorable).join("")
  plain = text_search.fold(unicode.name_key(visible))
  unicode
    .split_where(plain, c => not unicode.is_word_char(c))
    .filter(word => word is not "" | "x")
    .map(word => Text(word))
}

fn is_initial_of(initial: Str, word: Str) -> Bool {
  initial.size == 1 and word.starts_with(initial)
}
