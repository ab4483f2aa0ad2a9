import ./allocation { Pile }
import ./furniture { Kind }
import ./samples
import ./space { Litres }

// Each of 20 holds has room for one wardrobe, or for the rails of four beds that lack nothing else.
// A wardrobe is worth 600 cents, and a bed 200.
fn crowded() -> Stowage {
  order = [samples.line("bed", "oak", 80, 2), samples.line("wardrobe", "oak", 20, 6)]
  aboard =
    Pile.of_pairs([(Kind { code: "HEAD", finish: "oak" }, 4), (Kind { code: "HW", finish: "" }, 4)])
  volumes = Map<Text, Litres>.of_pairs([("HEAD", 300), ("RAILS", 100), ("DOORS", 450), ("HW", 5)])
  var plan = Stowage.new(order, samples.wants(order), none, volumes)
  for _ in 0..20 { plan.add_hold(450, aboard, Pile()) }
  plan
}

test "many holds are put right, all at once or a few at a time" {
  var first = crowded(), steps_left = samples.plenty.steps
  first.fill()
  expect first.value == 20 * 600

  goal = Goal { above: first.value, enough: Int.max_value() }
  found = best(crowded(), first.all_holds(), goal, edit steps_left)
  expect found.is_best and found.plan?.value == 80 * 200

  plan = improved(first, 80 * 200, samples.plenty)
  expect plan.value == 80 * 200 and plan.holds.all(hold => hold.room == 50)
}
