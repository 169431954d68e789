// Says how large an error the check allows, which is `tolerance` times the quantity's scale.
//
// A scale is the most that the quantity could be in a sample, if none of the tool's steps canceled.
// Rounding errors grow with that, even where the true answer is zero.
import math { pi }
import ./expected_spins { TurnRatios }
import ./robot { Tool }
import ./samples { Sampler }

pub const tolerance = 1e-9

// An axis is a unit vector, whatever the unit of length.
pub const axis_scale = 1.0

// Each spin has its own scale, so that a large one can't hide a mistake in a small one.
pub fn spin_scale(turns: TurnRatios) -> F64 {
  rounding_scale(turns.ratios.sum(((_, ratio)) => ratio.abs()))
}

// How far and how fast a tool could go, which are the scales of its position and its velocity.
pub data Extent { reach: F64, top_speed: F64 }

pub fn extents_of(sampler: Sampler, tools: [Tool]) -> List<Extent> {
  bounds = joint_bounds(sampler)
  tools.map(tool => extent_of(tool, sampler, bounds))
}

fn extent_of(tool: Tool, sampler: Sampler, bounds: [F64]) -> Extent {
  var fixed_length = 0.0, sliding = 0.0, turning = 0.0
  for step in tool.chain {
    match (step.amount, step.motion) {
      (:fixed(length), :slide) => fixed_length += length.to_float().abs()
      (:fixed(_), :turn) => {}
      (:joint(id), :slide) => sliding += bounds[Int(id)]
      (:joint(id), :turn) => turning += bounds[Int(id)]
    }
  }

  reach = fixed_length + sliding
  Extent { reach, top_speed: max(sliding + turning * reach, least_speed_scale(tool, sampler)) }
}

// The most that each joint's value or speed could be in a sample.
fn joint_bounds(sampler: Sampler) -> List<F64> {
  sampler.gears.by_joint.map(terms => {
    pi * terms.sum(term => rounding_scale(term.ratio) * sampler.stretches[Int(term.input)])
  })
}

// A rate's constant may be rounded off to nothing, and is then multiplied by stretched inputs.
fn least_speed_scale(tool: Tool, sampler: Sampler) -> F64 {
  F64.smallest_normal() * samples.stretch_product(sampler.gears, sampler.stretches, tool)
}

// Below the smallest normal double, rounding errors stop shrinking with the number.
fn rounding_scale(number: F64) -> F64 { max(number.abs(), F64.smallest_normal()) }
