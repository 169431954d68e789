// A robot arm as its engineer described it, with nothing simplified.
import ./axes { Direction }
import ./ratio { Ratio }

pub type JointId = index of Robot.joints
pub type LinkId = index of Robot.links

// `drive_order` lists every joint, each after those that drive it.
pub data Robot { links: List<Link> = [], joints: List<Joint> = [], drive_order: List<JointId> = [] }

// A link's steps lead from its parent's end to its own. A link with no parent is on the base. A
// parent always comes before its children in the list.
pub data Link { name: Text, parent: LinkId?, is_tool: Bool, steps: List<Step> = [] }

// A geared joint's value is the sum of its drivers' values, each times its ratio.
pub data Joint { name: Text, motion: Motion, drivers: List<Driver> = [] }
pub data Driver { joint: JointId, ratio: Ratio }

pub fn Joint.is_geared(self) -> Bool { not @drivers.is_empty() }

// The direction is in the frame that the earlier steps have left.
pub data Step { motion: Motion, direction: Direction, amount: Amount }

pub type Motion = turn | slide

// A fixed turn is in degrees, and a turning joint's value is in radians.
pub type Amount = fixed(Ratio) | joint(JointId)

// A tool's chain has every step from the base to the tool.
pub data Tool { name: Text, chain: List<Step> }

pub fn Robot.tools(self) -> List<Tool> {
  @links.filter(link => link.is_tool).map(link => Tool { name: link.name, chain: @chain(link) })
}

fn Robot.chain(self, last: Link) -> List<Step> {
  var steps = last.steps.reversed(), next = last.parent
  while next is some(parent) {
    steps.append(@links[parent].steps.reversed())
    next = @links[parent].parent
  }

  steps.reversed()
}
