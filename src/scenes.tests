// What has happened in the circle of `two_gardens` by the time that many tests begin. Each also
// returns the ids of its turns.
import server/scenarios { wait }
import ./gardens
import ./reports
import ./village { Village, seed, two_gardens }

// ## One turn

// A turn in Eira is confirmed for April, and the days have passed until `this_day`.
pub fn april_turn(
  this_day: Str = "03-01",
  variety: Str = "Penca",
  are_close: Bool = true,
) -> (Village, Text) {
  var circle = two_gardens(are_close)
  id = circle.grant(variety, "Eira", "04-01", "04-30")
  circle.go_to(this_day)
  (circle, id)
}

// It's July 10, and Ana has reported 120 grams of that Penca, harvested on July 5.
pub fn reported() -> (Village, Text) {
  (circle, penca) = april_turn(this_day: "07-10")
  circle.ana.send(Server.reports.add(penca, seed(120, "07-05")))
  (circle, penca)
}

// ## Two turns, and a mistake in the records

// Eira and Lameiro are recorded as far apart though they're close, or Nabo as a turnip though it's
// a cabbage. Because of that, Penca can flower in Eira while `rival` does in Lameiro.
pub table Mistake | rival: Str {
  far_apart       | "Galega"
  nabo_as_turnip  | "Nabo"
}

// Penca in Eira is confirmed for April, and its rival in Lameiro from April 15 to May 15.
pub fn before_correction(mistake: Mistake) -> (Village, Text, Text) {
  circle = two_gardens(are_close: mistake is not :far_apart)
  penca = circle.grant("Penca", "Eira", "04-01", "04-30")
  rival = circle.grant(mistake.rival, "Lameiro", "04-15", "05-15")
  (circle, penca, rival)
}

// The steward corrects it, and this waits for its mail to go.
pub fn correct(circle: Village, mistake: Mistake) {
  match mistake {
    :far_apart => circle.set_close("Eira", "Lameiro")
    :nabo_as_turnip => circle.set_species("Nabo", "Cabbages")
  }

  wait(5s)
}

// The correction is waiting for those two turns.
pub fn waiting_correction(mistake: Mistake) -> (Village, Text, Text) {
  (circle, penca, rival) = before_correction(mistake)
  correct(circle, mistake)
  (circle, penca, rival)
}

// Penca in Eira and Galega in Lameiro shared April 15 to 30, in a circle whose gardens aren't
// marked as close. Both harvests have been accepted, and it's August 1.
pub fn both_harvested(take circle: Village) -> (Village, Text, Text) {
  penca = circle.grant("Penca", "Eira", "04-01", "04-30")
  galega = circle.grant("Galega", "Lameiro", "04-15", "05-15")
  circle.go_to("07-10")
  for id in [penca, galega] { circle.harvest(id, "07-05") }
  circle.go_to("08-01")
  (circle, penca, galega)
}

// How Eira stands to Lameiro.
pub fn closeness(circle: Village) -> Str {
  eira = circle.ana.send(Server.gardens.list())[0]
  if not eira.neighbor_ids.is_empty() { return "close" }
  if eira.waiting_ids.is_empty() { "far" } else { "waiting" }
}
