// Whether two names that were typed or pasted stand for the same thing.
import text_search
import unicode

// They differ at most in case, in spacing and in characters that can't be seen.
pub fn is_same_name(a: Str, b: Str) -> Bool { name_key(a) == name_key(b) }

// The genus and the epithet name a species, and the genus is often cut to its initial. What follows
// them, such as "var. acephala" or "L.", makes no difference to what it crosses with.
pub fn is_same_species(a: Str, b: Str) -> Bool {
  (one, other) = (botanical_words(a), botanical_words(b))
  (genus, other_genus) = (one.first() else "", other.first() else "")
  one.get(1) == other.get(1)
    and (genus == other_genus
      or is_initial_of(genus, other_genus)
      or is_initial_of(other_genus, genus))
}

fn name_key(name: Str) -> Text {
  visible = unicode.split_where(name, unicode.is_default_ignorable).join("")
  unicode.words(unicode.name_key(visible)).join(" ")
}

// This drops accents, which Latin doesn't have, punctuation, and the "x" that marks a hybrid.
fn botanical_words(name: Str) -> List<Text> {
  plain = text_search.fold(name_key(name))
  unicode
    .split_where(plain, c => not unicode.is_word_char(c) and c != '-')
    .filter(word => word is not "" | "-" | "x")
    .map(word => Text(word))
}

fn is_initial_of(initial: Str, word: Str) -> Bool {
  initial.size == 1 and word.starts_with(initial)
}
