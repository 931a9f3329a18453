// Species that a Portuguese kitchen garden often has. Their common names say which crops belong
// together, since it's easy to forget that chard crosses with beet.
import messages
import text_search

pub data UsualSpecies { botanical_name: Text, common_name: Text }

pub fn matching(typed: Str) -> List<UsualSpecies> {
  usual: List<(Text, Say)> = [
    ("Allium cepa", :onions),
    ("Beta vulgaris", :beets),
    ("Brassica oleracea", :cabbages),
    ("Brassica rapa", :turnips),
    ("Capsicum annuum", :peppers),
    ("Cucumis melo", :melons),
    ("Cucurbita maxima", :pumpkins),
    ("Cucurbita pepo", :zucchini),
    ("Daucus carota", :carrots),
    ("Phaseolus vulgaris", :beans),
    ("Solanum lycopersicum", :tomatoes),
    ("Vicia faba", :broad_beans),
    ("Zea mays", :maize),
  ]

  usual
    .map(((botanical_name, crops)) => UsualSpecies { botanical_name, common_name: say(crops) })
    .filter(it => text_search.contains("{it.botanical_name} {it.common_name}", typed))
}

table Say     | text: Literal? {
  onions      | `Onions and shallots`
  beets       | `Beets and chard`
  cabbages    | `Cabbages and kales`
  turnips     | `Turnips and turnip greens`
  peppers     | `Peppers`
  melons      | `Melons`
  pumpkins    | `Pumpkins`
  zucchini    | `Zucchini and summer squash`
  carrots     | `Carrots`
  beans       | `Common beans`
  tomatoes    | `Tomatoes`
  broad_beans | `Broad beans`
  maize       | `Maize`
}

Say is translated
