// Tries widths for the groups, and keeps track of what the boxes around their members then need.
// Groups only ever widen here, so a parent follows a child without looking at its other children.

import ./line { Extent }
import ./node { NodeId, own_limits }
import ./outline { Part }
import ./share { Item, Limits }
import ./style { Flow }

// Each list has an item for each part.
pub type Trial {
  // Its parent's position among the parts.
  parents: List<Size?>,
  tallies: List<Tally>,
  // The most that the part's minimum width may come to.
  ceilings: List<Int?> = [],
}

// What's inside a part, and its own limits as its parent has counted them.
data Tally { inner: Extent, limits: Limits = Limits {} }

// Starts with every group at its least width. A limit that's passed by then may stay passed.
pub fn Trial.new(parts: [Part], least: Map<Int, Int>, window: Int?) -> Trial {
  var positions = Map<NodeId, Size>()
  for at, part in parts { positions[part.id] = at }
  var trial = Trial {
    parents: parts.map(part => part.parent.map(id => positions[id])),
    tallies: parts.map(part => Tally { inner: part.inner }),
  }

  for at, part in reverse parts { trial.count(parts, at, least.get(part.style.width_group)) }
  for at, part in parts {
    trial.ceilings.push(if part.style.is_member() { none } else { trial.tallies[at].limits.max })
  }

  if window is some(width) { trial.ceilings[0] = trial.tallies[0].limits.nearest(width) }
  trial
}

pub fn Trial.root_min(self) -> Int { @tallies[0].limits.min }

// Widens one group, whose members and the boxes around them are `affected`. If that would take a
// box past its ceiling, it changes nothing and returns false.
pub fn Trial.try_width(edit self, parts: [Part], affected: [Size], width: Int) -> Bool {
  before = affected.map(at => @tallies[at])
  for at in affected {
    @count(parts, at, if parts[at].style.is_member() { width } else { none })
    if @ceilings[at] is some(most) and @tallies[at].limits.min > most {
      for i, undone in affected { @tallies[undone] = before[i] }
      return false
    }
  }

  true
}

// Returns the positions of some members and of the boxes around them, each before its parent.
pub fn Trial.with_boxes_around(self, members: [Size]) -> List<Size> {
  var found = Set<Size>()
  for member in members {
    var next: Size? = member
    while next is some(at) and not found.has(at) {
      found.add(at)
      next = @parents[at]
    }
  }

  found.keys().sorted().reversed()
}

// Works out a part's limits again, and passes the change on to its parent.
fn Trial.count(edit self, parts: [Part], at: Size, group_width: Int?) {
  style = parts[at].style
  before = Item { limits: @tallies[at].limits, shrink: style.shrink }
  limits = group_width.map(Limits.exactly) else own_limits(style, @tallies[at].inner)
  @tallies[at].limits = limits

  outer = @parents[at] else return
  edit inner = @tallies[outer].inner
  inner = widened(inner, parts[outer].style.flow, before, Item { ..before, limits })
}

// Returns what `arrange.widths` gives in place of `inner`, once one of the children has widened.
fn widened(inner: Extent, flow: Flow, before: Item, after: Item) -> Extent {
  in_line = inner.natural + after.limits.natural() - before.limits.natural()
  match flow {
    :column => Extent {
      min: max(inner.min, after.limits.min),
      natural: max(inner.natural, after.limits.natural()),
    }
    :row => Extent { min: inner.min + after.shortest() - before.shortest(), natural: in_line }
    :wrapping_row => Extent { min: max(inner.min, after.shortest()), natural: in_line }
  }
}
