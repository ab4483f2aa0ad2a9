// The planner for a run with --containers. It leaves sealed containers alone, and adds only what
// there's room for.
part of advice

fn plan_with_containers(
  assembly: Assembly,
  packing_list: PackingList,
  budget: Budget,
  space: Space,
) -> Advice {
  claim result.is_right(assembly, packing_list)
  claim breaks_no_seal(result.ready + result.blocked, space)
  claim overloads_nothing(result.ready + result.blocked, assembly.cartons, space)

  var rooms = space.rooms(assembly.cartons), wants = pieces.unfilled_wants(assembly)
  var spares = Spares.within(Set.of(rooms.keys()), assembly, packing_list)

  // The best choice if room were no object is where the search for one that fits begins.
  pile = spares.pile()
  var empty = Stowage.new(assembly.order, wants, pile, space.volumes)
  spares.add_holds(edit empty, rooms)
  ideal = allocation.most_valuable(wants, [pile], budget)
  chosen = fitting.most_valuable(empty, ideal, assembly.order, budget)
  ready = spares.complete_groups(assembly, chosen.plan.groups(), rooms.keys())

  // The other pieces share the room that's left, whether or not their cartons are listed.
  for line, count in left_out(assembly, ready) { wants[line].limit = count }
  for name in rooms.keys() { rooms[name] -= litres_added(ready, name, space) }
  var rest = Stowage.new(assembly.order, wants, none, space.volumes)
  spares.add_holds(edit rest, rooms)
  rest.fill()
  blocked = spares.complete_groups(assembly, rest.groups(), rooms.keys())

  all = ready + blocked
  if not is_safe(all, assembly.cartons, space) { panic("the advice respects seals and room") }
  Advice { ready, blocked, no_room: left_out(assembly, all), is_best: chosen.is_best }
}

// Gives a stowage a hold for each open container, in the order of `rooms`.
fn Spares.add_holds(self, edit stowage: Stowage, rooms: Map<Text, Amount>) {
  for name, room in rooms { stowage.add_hold(room, @aboard.pile(name), @dock.pile(name)) }
}

// Plans each group's pieces in its hold, which is a position in `names`. Every piece takes what's
// at hand before any fetches from elsewhere.
fn Spares.complete_groups(
  edit self,
  assembly: Assembly,
  groups: [Group],
  names: [Text],
) -> List<Completion> {
  proved require @aboard.cartons == assembly.cartons
  claim are_sound(result, assembly, @dock.packing_list)
  claim @gave_out(result, old self)

  var completions = List<Completion>()
  for group in groups {
    needs = assembly.order[group.line].product.needs()
    completions.push(@start_in(names[group.hold], group.line, needs, group.count))
  }

  @supply_all(assembly, edit completions, :at_hand)
  @supply_all(assembly, edit completions, :anywhere)
  completions
}

// The litres that these completions add to a container.
pub fn litres_added(completions: [Completion], container: Text, space: Space) -> Amount {
  claim result == litres_brought(completions, container, space)

  completions.sum(completion => if completion.container == container {
    completion.missing.sum(missing => missing.count * space.volumes[missing.kind.code])
  } else {
    0
  })
}

// The plan comes from a search, so it's checked against the containers before anyone sees it.
fn is_safe(completions: [Completion], cartons: [Carton], space: Space) -> Bool {
  claim if result {
    breaks_no_seal(completions, space) and overloads_nothing(completions, cartons, space)
  }

  rooms = space.rooms(cartons)
  completions.all(completion => completion.touches_only(rooms))
    and space.containers.all(
      (name, _) => litres_added(completions, name, space) <= (rooms.get(name) else 0)
    )
}

fn Completion.touches_only(self, rooms: Map<Text, Amount>) -> Bool {
  @container is some(target)
    and rooms.has(target)
    and @missing.all(
      missing => missing.spares.all(
        spare => spare.container is not some(source) or rooms.has(source)
      )
    )
}
