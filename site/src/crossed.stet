// Says that a turn has crossed, with which others, and on which days.
import icons { Icon }
import messages
import ../../src/harvests { Crossing }
import ./dates

// For a card.
pub view Crossings(crossings: [Crossing]) {
  if not crossings.is_empty() {
    <ul class="crossings">
      for crossing in crossings {
        <li><Icon name={icons.triangle_alert}/><p>{in_words(crossing)}</p></li>
      }
    </ul>
  }
}

// For a line of a chart, a list or a table.
pub view CrossedNote(crossings: [Crossing]) {
  for crossing in crossings { <small class="crossed">{in_words(crossing)}</small> }
}

fn in_words(crossing: Crossing) -> Text {
  say(:crossed(crossing.variety, crossing.garden, dates.short_span(crossing.days)))
}

table Say | text: Literal? {
  crossed(variety: Text, garden: Text, days: Text) | `Crossed with {variety} in {garden}, {days}.`
}

Say is translated
