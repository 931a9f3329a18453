// Draws the gardens in a ring, with a line between each two that are close. It's dashed while that
// correction is waiting.
import messages
import ../../src/gardens { ListedGarden }

// `x` and `y` are percentages of the map's width and height.
data Spot { garden: ListedGarden, x: F64, y: F64 }

pub view GardenMap(gardens: List<ListedGarden>, selected_id: Str, on.select: Text) {
  live spots = ring(neighbors_together(gardens))

  <div
    class="map"
    role="group"
    aria-label={say(:map)}
    style.height="{max(4, gardens.size.ceil_div(2)) * 6}rem"
  >
    <svg viewBox="0 0 100 100" preserveAspectRatio="none" aria-hidden="true">
      for a in @spots key a.garden.id {
        for b in @spots key b.garden.id {
          is_waiting = a.garden.waiting_ids.has(b.garden.id)
          if a.garden.id < b.garden.id and (is_waiting or a.garden.neighbor_ids.has(b.garden.id)) {
            <Link
              a={a}
              b={b}
              is_selected={selected_id == a.garden.id or selected_id == b.garden.id}
              is_waiting={is_waiting}
            />
          }
        }
      }
    </svg>
    for spot in @spots key spot.garden.id {
      <button
        class="spot"
        class.near={spot.garden.neighbor_ids.has(selected_id)}
        style.left="{spot.x}%"
        style.top="{spot.y}%"
        aria-label={spot.garden.details.name}
        aria-pressed={spot.garden.id == selected_id}
        on.click={on.select(spot.garden.id)}
      >
        <strong>{spot.garden.details.name}</strong>
        <small>
          {if spot.garden.is_mine { say(:yours) } else { spot.garden.details.village }}
        </small>
      </button>
    }
  </div>
}

// The line bends toward the middle, so that it doesn't run behind the gardens between its ends.
view Link(a: Spot, b: Spot, is_selected: Bool, is_waiting: Bool) {
  live bend = ((a.x + b.x) / 6.0 + 100.0 / 3.0, (a.y + b.y) / 2.0)

  <path
    class.selected={is_selected}
    class.waiting={is_waiting}
    d="M {a.x} {a.y} Q {@bend.0} {@bend.1} {b.x} {b.y}"
  />
}

// Goes down the right side and up the left, in even rows, so that labels have room however many
// there are.
fn ring(gardens: [ListedGarden]) -> List<Spot> {
  on_right = gardens.size.ceil_div(2)
  List.filled_by(gardens.size, i => {
    (row, rows, side) = if i < on_right {
      (i, on_right, 1.0)
    } else {
      (gardens.size - 1 - i, gardens.size - on_right, -1.0)
    }

    y = (F64(row) + 0.5) / F64(rows)
    width = 20.0 + 56.0 * y * (1.0 - y)
    Spot { garden: gardens[i], x: 50.0 + side * width, y: y * 100.0 }
  })
}

// Orders the gardens by walking from neighbor to neighbor, which keeps most lines short.
fn neighbors_together(gardens: [ListedGarden]) -> List<ListedGarden> {
  by_id = Map.of(gardens, garden => (garden.id, garden))
  var ordered = List<ListedGarden>(), seen = Set<Text>()
  var to_visit = gardens.sorted_by(it => it.neighbor_ids.size).map(it => it.id).reversed()
  while to_visit.pop() is some(id) {
    garden = by_id.get(id) else continue
    if not seen.add(id) { continue }
    ordered.push(garden)
    to_visit.extend(garden.neighbor_ids)
  }

  ordered
}

table Say | text: Literal? {
  map     | `Map of the gardens`
  yours   | `Your garden`
}

Say is translated
