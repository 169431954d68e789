// A robot arm as its engineer described it, with nothing simplified.
//
// The formulas and the matrices both start from here, so comparing them can't show a slip in this
// file. That's why all of it is proved.
import graph
import ./axes { Direction }
import ./ratio { Ratio }

pub type JointId = index of Robot.joints
pub type LinkId = index of Robot.links

pub type Robot {
  pub readonly links: List<Link>,
  pub readonly joints: List<Joint>,
  pub readonly drive_order: List<JointId>,
}
  claim every at, link in @links { link.is_on_one_of(at) }

  // `drive_order` lists every joint once, each after those that drive it.
  claim every id in @drive_order { Int(id) < @joints.size }
  claim every joint in 0..@joints.size {
    any id in @drive_order { Int(id) == joint }
  }
  claim every later in 0..@drive_order.size {
    every earlier in 0..later { @drive_order[earlier] != @drive_order[later] }
  }
  claim every at, id in @drive_order {
    every driver in @joints[id].drivers {
      any earlier in 0..at { @drive_order[earlier] == driver.joint }
    }
  }

// This joint would drive itself.
pub data GearCircle { joint: JointId }

pub fn Robot.new(take links: List<Link>, take joints: List<Joint>) -> Robot {
  require every at, link in links { link.is_on_one_of(at) }
  claim if succeeds { result.links == links and result.joints == joints }

  edges = gear_edges(joints)
  gears = graph.Graph.from_edges(joints.size, edges) else panic("each driver is one of the joints")
  order = gears.reverse_toposort() catch circle {
    fail GearCircle { joint: JointId(circle.nodes[0]) }
  }

  proof pigeonhole(range_list(0, joints.size), joint => u32.wrap(joint), order)
  prove every at, joint in order {
    every driver in joints[Int(joint)].drivers {
      edges.has((Int(joint), Int(driver.joint)))
        and gears.has_edge(Int(joint), u32(driver.joint))
        and any earlier in 0..at { Int(order[earlier]) == Int(driver.joint) }
    }
  }

  Robot { links, joints, drive_order: order.map(joint => JointId(joint)) }
}

fn gear_edges(joints: [Joint]) -> List<(Int, Int)> {
  claim every at, joint in joints {
    every driver in joint.drivers { result.has((at, Int(driver.joint))) }
  }

  var edges = List<(Int, Int)>()
  for at, joint in joints {
    edges.append(joint.drivers.map(driver => (at, Int(driver.joint))))
  }

  edges
}

// A link's steps lead from its parent's end to its own. A link with no parent is on the base.
pub data Link {
  name: Text,
  parent: LinkId?,
  is_tool: Bool,
  wants_orientation: Bool = false,
  steps: List<Step> = [],
  comment: Text? = none,
}

// Returns true if the link is on the base, or on one of the first `count` links.
fn Link.is_on_one_of(self, count: Int) -> Bool { @parent.map(id => Int(id) < count) else true }

// A geared joint's value is the sum of its drivers' values, each times its ratio.
pub data Joint { name: Text, motion: Motion, drivers: List<Driver> = [], comment: Text? = none }
pub data Driver { joint: JointId, ratio: Ratio }

pub fn Joint.is_geared(self) -> Bool { not @drivers.is_empty() }

// The printed code's inputs are the joints that aren't geared.
pub spec fn Robot.is_input(self, id: JointId) -> Bool {
  Int(id) < @joints.size and @joints[id].drivers.is_empty()
}

// The direction is in the frame that the earlier steps have left.
pub data Step { motion: Motion, direction: Direction, amount: Amount }

pub type Motion = turn | slide

// A fixed turn is in degrees, and a turning joint's value is in radians.
pub type Amount = fixed(Ratio) | joint(JointId)

// A tool's chain has every step from the base to the tool.
pub data Tool { name: Text, chain: List<Step>, wants_orientation: Bool, comment: Text? }

// The steps from the base to a link's end: those to its parent's end, and then its own.
pub spec fn Robot.steps_to(self, at: Int) -> [Step] {
  require 0 <= at < @links.size
  decreases at

  parent = @links[at].parent else return @links[at].steps
  @steps_to(Int(parent)) + @links[at].steps
}

// The positions of the links that are tools.
pub spec fn Robot.tool_links(self) -> [Int] {
  range_list(0, @links.size).filter(at => @links[at].is_tool)
}

pub fn Robot.tools(self) -> List<Tool> {
  claim result.size == @tool_links().size
  claim every at, link in @tool_links() {
    result[at].name == @links[link].name
      and result[at].chain == @steps_to(link)
      and result[at].wants_orientation == @links[link].wants_orientation
      and result[at].comment == @links[link].comment
  }

  var tools = List<Tool>()
  for at, link in @links {
    spec done = range_list(0, at).filter(earlier => @links[earlier].is_tool)

    invariant tools.size == done.size
    invariant every i, earlier in done {
      tools[i].name == @links[earlier].name
        and tools[i].chain == @steps_to(earlier)
        and tools[i].wants_orientation == @links[earlier].wants_orientation
        and tools[i].comment == @links[earlier].comment
    }

    if link.is_tool {
      tools.push(Tool {
        name: link.name,
        chain: @chain(at),
        wants_orientation: link.wants_orientation,
        comment: link.comment,
      })
    }
  }

  tools
}

fn Robot.chain(self, last: Size) -> List<Step> {
  require last < @links.size
  claim result == @steps_to(last)

  var steps = @links[last].steps.reversed(), next = @links[last].parent
  while next is some(parent) {
    invariant @steps_to(last)
      == (if next is some(id) { @steps_to(Int(id)) } else { [] }) + steps.reversed()

    steps.append(@links[parent].steps.reversed())
    next = @links[parent].parent
  }

  steps.reversed()
}
