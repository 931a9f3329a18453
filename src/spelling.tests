// The proofs about crossing go by ids, so they rely on nothing being listed twice. These tests draw
// ways of typing a name, and expect it to be accepted just the first time, however it's typed.
import calls { CallError }
import random { Rng }
import unicode
import server/scenarios
import ./gardens { add_garden }
import ./helpers { one_of }
import ./main { play }
import ./people { first_steward }
import ./species { add_species }
import ./state { Name }
import ./varieties { add_variety }

// Each shares a word, or most of one, with another.
const botanical_names: List<(Text, Text)> = [
  ("Brassica", "oleracea"),
  ("Brassica", "rapa"),
  ("Portulaca", "oleracea"),
  ("Beta", "vulgaris"),
  ("Phaseolus", "vulgaris"),
  ("Cucurbita", "pepo"),
  ("Cucumis", "melo"),
  ("Opuntia", "ficus-indica"),
  ("Opuntia", "ficus-barbarica"),
  ("Opuntia", "stricta"),
]

const other_names: List<Text> = [
  "Avó Rosa", "Avô Rosa", "Vale da Pena", "Vale da Penha", "Vale", "Vale 2", "Vale 3", "Vale ½",
]

test "each species can be listed just once" (seed: u32) with scenarios {
  play(() => {
    var rng = random.new(seed), listed = Set<(Text, Text)>()
    steward = first_steward()
    for _ in 0..40 {
      meant = one_of(edit rng, botanical_names)
      written = draw_botanical_name(edit rng, meant.0, meant.1)
      name = as_typed(edit rng, hyphenated(edit rng, written))
      first_two_words = (meant.0, Text(meant.1.cut('-').0))
      expect (name, is_accepted(() => add_species(steward, name, "Crop")))
        == (name, listed.add(first_two_words))
    }
  })
}

test "each variety and each garden can be listed just once" (seed: u32) with scenarios {
  play(() => {
    var rng = random.new(seed), listed = Set<Text>()
    steward = first_steward()
    maize = add_species(steward, "Zea mays", "Maize")
    for _ in 0..20 {
      meant = one_of(edit rng, other_names)
      (name, is_new) = (as_typed(edit rng, repunctuated(edit rng, meant)), listed.add(meant))
      expect (name, is_accepted(() => add_variety(steward, name, maize, 2020))) == (name, is_new)
      expect (name, is_accepted(() => add_garden(steward, name))) == (name, is_new)
    }
  })
}

test "spaces and punctuation don't tell gardens or varieties apart, but digits and accents do"
    with scenarios {
  play(() => {
    steward = first_steward()
    maize = add_species(steward, "Zea mays", "Maize")
    pairs: List<(Name, Name, Bool)> = [
      ("Horta de S. João", "Horta de S.João", false),
      ("Horta 2", "Horta2", false),
      ("Couve-galega", "Couve - galega", false),
      ("Olho d'Água", "Olho d’Água", false),
      ("Horta 4", "Horta 3", true),
      ("Avó", "Avô", true),
    ]
    for (listed, name, is_new) in pairs {
      _ = (add_garden(steward, listed), add_variety(steward, listed, maize, 2020))
      expect (name, is_accepted(() => add_garden(steward, name))) == (name, is_new)
      expect (name, is_accepted(() => add_variety(steward, name, maize, 2020))) == (name, is_new)
    }
  })
}

fn is_accepted(add: fn() -> Text fails CallError) -> Bool {
  _ = add() catch refusal {
    expect refusal.kind is :invalid
    return false
  }

  true
}

// As a catalog or a seed packet might have it.
fn draw_botanical_name(edit rng: Rng, genus: Str, epithet: Str) -> Text {
  start: Text = match rng.below(6) {
    0 => "{genus[..1]}. "
    1 => "{genus[..1]}."
    2 => "{genus} {one_of(edit rng, ["× ", "×", "x "])}"
    3 => "{genus.replace("a", "á")} "
    else => "{genus} "
  }

  mark = one_of(edit rng, ["", "", "*", "\""])
  rest = one_of(edit rng, ["", ".", " L.", ", var. alba", "(roxa)", " - roxa", " 'Galega'", "; L."])
  "{mark}{start}{epithet}{mark}{rest}"
}

// Swaps some spaces and hyphens for each other, and may put one in front.
fn hyphenated(edit rng: Rng, name: Str) -> Text {
  gaps = [" ", "-", "- ", " -", "\u{2011}", "–"]
  var typed = Text(one_of(edit rng, ["", "", "-"]))
  for c in name.chars {
    if c is ' ' | '-' and rng.chance(0.4) {
      typed.add(one_of(edit rng, gaps))
    } else {
      typed.push_char(c)
    }
  }

  typed
}

// Drops some spaces, and puts spaces, punctuation and what can't be seen anywhere.
fn repunctuated(edit rng: Rng, name: Str) -> Text {
  var typed = ""
  for c in name.chars {
    if c != ' ' or rng.chance(0.5) { typed.push_char(c) }
    if rng.chance(0.1) { typed.push_char(draw_mark(edit rng)) }
  }

  typed
}

// Half are what a keyboard gives, where an accent by itself often stands for an apostrophe.
fn draw_mark(edit rng: Rng) -> Char {
  if rng.chance(0.5) {
    return one_of(edit rng, [' ', '-', '.', '\'', '’', '´', '`', 'ʼ'])
  }

  ranges =
    unicode.category_ranges(one_of(edit rng, ["P", "Z", "Cc"])) else panic("no such category")
  Char.of(one_of(edit rng, ranges.chunks(2).map(range => range[0]))) else panic("not a character")
}

// Changes the case, the spacing and what can't be seen, as typing and pasting do.
fn as_typed(edit rng: Rng, name: Str) -> Name {
  spaces = [" ", " ", "  ", "\t", "\u{a0}", "\u{202f}"]
  var typed = Text(one_of(edit rng, ["", " ", "\u{feff}"]))
  for c in (if rng.chance(0.5) { unicode.nfd(name) } else { name }).chars {
    if c == ' ' { typed.add(one_of(edit rng, spaces)) } else { typed.push_char(c) }
    if rng.chance(0.03) {
      typed.add(one_of(edit rng, ["\u{ad}", "\u{200b}", "\u{200e}"]))
    }
  }

  Name.of(if rng.chance(0.3) { unicode.upper(typed) } else { typed }) else panic("it's too long")
}
