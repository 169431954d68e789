// Chooses the poses and speeds at which formulas are checked.
import math { pi }
import random
import ./gears { Gears, Term }
import ./robot { Motion, Robot, Tool }

// Gears can make an angle so large that hundreds of joints, added to it one by one, would round it
// off by more than the check allows. Multiples of this add up exactly, as far as 2 million.
const grain = 1.0 / 4_294_967_296.0

// This leaves room for formulas that add up inputs before they scale them, as in k * (a + b).
const max_stretch = F64.max_value() / 4096.0

// Each input is sampled within pi times its stretch. One in encoder counts needs a large stretch,
// or its joints would hardly move, and a wrong ratio wouldn't show.
pub type Sampler { pub readonly gears: Gears, pub readonly stretches: List<F64> }

// `rng` is where the next sample comes from.
pub data Sample { pose: List<F64>, speeds: List<F64>, rng: random.Rng }

pub fn Sampler.new(robot: Robot, tools: [Tool]) -> Sampler {
  claim identical(result.gears, Gears(robot))

  gears = Gears(robot)
  Sampler { stretches: stretches_for(gears, tools), gears }
}

// A double has to hold the product of two stretches too, so all are cut back if it couldn't.
fn stretches_for(gears: Gears, tools: [Tool]) -> List<F64> {
  wanted = wanted_stretches(gears, tools)
  if not tools.any(tool => stretch_product(gears, wanted, tool) > max_stretch) { return wanted }
  wanted.map(stretch => min(stretch, max_stretch.sqrt()))
}

// Stretches an input until its largest ratio to a joint in a tool's chain moves that joint by pi.
// Without gears every ratio is 1, and so is every stretch.
fn wanted_stretches(gears: Gears, tools: [Tool]) -> List<F64> {
  var largest = List<F64?>.filled(gears.by_joint.size, none)
  for tool in tools {
    for term in terms_of(gears, tool, :turn) + terms_of(gears, tool, :slide) {
      edit size = largest[Int(term.input)]
      size = max(size else 0.0, term.ratio.abs())
    }
  }

  largest.map(size => if size is some(ratio) { (1.0 / ratio).clamp(1.0, max_stretch) } else { 1.0 })
}

// Returns the terms of all the joints in a tool's chain that move in this way.
fn terms_of(gears: Gears, tool: Tool, motion: Motion) -> List<Term> {
  var terms = List<Term>()
  for step in tool.chain {
    if step.motion == motion and step.amount is :joint(id) { terms.extend(gears.by_joint[Int(id)]) }
  }

  terms
}

// In a tool's velocity, one input's speed turns another's slide, so their stretches multiply.
pub fn stretch_product(gears: Gears, stretches: [F64], tool: Tool) -> F64 {
  widest_stretch(stretches, terms_of(gears, tool, :turn))
    * widest_stretch(stretches, terms_of(gears, tool, :slide))
}

fn widest_stretch(stretches: [F64], terms: [Term]) -> F64 {
  var widest = 1.0
  for term in terms { widest = max(widest, stretches[Int(term.input)]) }
  widest
}

pub fn Sampler.draw(self, take rng: random.Rng) -> Sample {
  claim @gears.are_obeyed_by(result.pose) and @gears.are_obeyed_by(result.speeds)

  pose = @random_values(edit rng)
  speeds = @random_values(edit rng)
  Sample { pose, speeds, rng }
}

fn Sampler.random_values(self, edit rng: random.Rng) -> List<F64> {
  // Only gears make an angle large enough to need the grain. Without them, a sample keeps all of
  // its digits, as a real joint's value would.
  needs_grain = @gears.is_geared.has(true)
  @gears.apply(@stretches.map(stretch => stretch * within_pi(edit rng, needs_grain)))
}

fn within_pi(edit rng: random.Rng, needs_grain: Bool) -> F64 {
  value = (2.0 * rng.float() - 1.0) * pi
  if needs_grain { (value / grain).trunc() * grain } else { value }
}
