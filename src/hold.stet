// Works out which dimensions --hold and --only keep at nominal.
import ./arm { Arm, Dimension }

pub table Problem | message: Str {
  empty           | "is empty"
  unknown         | "names nothing in this arm"
  ambiguous       | "has two meanings, since a joint has that name"
}

pub data BadItem { item: Text, problem: Problem }

// What an item means, stated without the code that decides it.
spec fn names(item: Str, arm: Arm, at: Dimension) -> Bool {
  if at >= arm.values.size { return false }
  if item == arm.label(at) { return true }
  joint = arm.joints.get(at / 5) else return item == "tool"
  item == joint.name
    or item == arm.parameter(at).name
    or (item == "offsets" and at % 5 == if joint.kind == :revolute { 0 } else { 1 })
}

spec fn is_named(items: [Text], arm: Arm, at: Dimension) -> Bool {
  any item in items { names(item, arm, at) }
}

fn named_by(item: Str, arm: Arm) -> List<Dimension> {
  claim if succeeds {
    not result.is_empty() and every at: Dimension { result.has(at) == names(item, arm, at) }
  }

  if item.is_empty() { fail BadItem { item, problem: :empty } }

  by_owner = arm.dimensions().filter(each => item == arm.owner(each))
  by_other_name = arm.dimensions().filter(each => {
    item == arm.label(each)
      or (item == arm.parameter(each).name and not arm.is_tool_coordinate(each))
      or (item == "offsets" and arm.is_driven(each))
  })

  match (by_owner.is_empty(), by_other_name.is_empty()) {
    (false, true) => by_owner
    (true, false) => by_other_name
    (true, true) => fail BadItem { item, problem: :unknown }
    (false, false) => fail BadItem { item, problem: :ambiguous }
  }
}

fn named_by_any(items: [Text], arm: Arm) -> List<Dimension> {
  claim if succeeds {
    every at: Dimension { result.has(at) == is_named(items, arm, at) }
  }

  var named = List<Dimension>()
  for item in items { named.append(named_by(item, arm)) }
  named
}

// The lists of a repeated option add up.
pub fn items_of(lists: [Text]) -> List<Text> {
  var items = List<Text>()
  for list in lists {
    for item in list.split(',') { items.push(item) }
  }

  items
}

// Returns the dimensions that either option's items hold, in the arm's order.
pub fn dimensions(arm: Arm, hold: [Text], only: [Text]) -> List<Dimension> {
  spec tool_starts = 5 * arm.joints.size
  spec names_the_tool = any at in tool_starts..arm.values.size { is_named(only, arm, at) }
  claim if succeeds {
    every at in 0..arm.values.size {
      is_restricted = if at < tool_starts { not only.is_empty() } else { names_the_tool }
      result.has(at) == (is_named(hold, arm, at) or (is_restricted and not is_named(only, arm, at)))
    }
  }

  claim if succeeds {
    every at in result { at < arm.values.size }
  }

  held = named_by_any(hold, arm)
  free = named_by_any(only, arm)
  restricts_tool = free.any(each => arm.is_tool_coordinate(each))
  arm.dimensions().filter(each => {
    is_restricted = if arm.is_tool_coordinate(each) { restricts_tool } else { not only.is_empty() }
    held.has(each) or (is_restricted and not free.has(each))
  })
}
