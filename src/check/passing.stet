// Says what it means for formulas to pass the check. None of this runs, and `verify` is proved to
// succeed only where it holds. It spells out its own limits, so that loosening scales.stet's
// `tolerance` or `axis_scale` would fail the proof.
part of check

// The formulas are for the robot's own tools, none mentions a joint that can't move its tool, and
// they agree with the matrices at every sample.
pub spec fn passes(robot: Robot, formulas: Formulas, sample_count: Int) -> Bool {
  opaque

  tools = robot.tools()
  sampler = Sampler(robot, tools)
  extents = extents_of(sampler, tools)
  turns_by_tool = tools.map(tool => turn_ratios_of(tool, sampler.gears))
  formulas.tools.size == tools.size
    and (every at, tool in tools { formulas.tools[at].name == tool.name })
    and (every at, tool in tools {
      stays_inside(tool, linear.of_joints(robot), formulas.code, formulas.tools[at])
    })
    and every number in 0..sample_count {
      all_agree(sampler, tools, extents, turns_by_tool, formulas, rng_after(sampler, number))
    }
}

// Whether every tool agrees with the matrices at the next sample that `rng` gives.
spec fn all_agree(
  sampler: Sampler,
  tools: [Tool],
  extents: [Extent],
  turns_by_tool: [List<TurnRatios>],
  formulas: Formulas,
  rng: random.Rng,
) -> Bool {
  opaque

  if sampler.draw(rng) returns sample and formulas.code.evaluate(sample.pose) returns values {
    extents.size == turns_by_tool.size == tools.size == formulas.tools.size
      and every at, tool in tools {
        motion_agrees(tool, extents[at], sample, formulas.tools[at], values)
          and orientation_agrees(tool, turns_by_tool[at], sample.pose, formulas.tools[at], values)
      }
  }
}

spec fn stays_inside(
  tool: Tool,
  joint_values: [Linear],
  code: Code,
  derived: ToolFormulas,
) -> Bool {
  every joint: JointId {
    if derived.mentions(code, joint) { linear.moves(joint, tool.chain, joint_values) }
  }
}

spec fn motion_agrees(
  tool: Tool,
  extent: Extent,
  sample: Sample,
  derived: ToolFormulas,
  values: [F64],
) -> Bool {
  if point_of(derived.position, values) returns position
      and velocity_of(derived, values, sample.speeds) returns velocity
      and matrices.position(tool.chain, sample.pose) returns plain_position
      and matrices.rates(tool.chain, sample.pose) returns plain_rates
      and matrices.velocity(plain_rates, sample.speeds) returns plain_velocity {
    is_within_a_billionth(position, plain_position, extent.reach)
      and is_within_a_billionth(velocity, plain_velocity, extent.top_speed)
  }
}

spec fn orientation_agrees(
  tool: Tool,
  turns_by_input: [TurnRatios],
  pose: [F64],
  derived: ToolFormulas,
  values: [F64],
) -> Bool {
  (derived.orientation is not none) == tool.wants_orientation
    and if derived.orientation is some(orientation) {
      axes_agree(tool, pose, orientation, values)
        and spins_agree(tool, turns_by_input, pose, orientation, values)
    }
}

spec fn axes_agree(tool: Tool, pose: [F64], derived: OrientationFormulas, values: [F64]) -> Bool {
  if matrices.end_axes(tool.chain, pose) returns plain {
    every own in 0..3 {
      if point_of(derived.own_axes[own], values) returns found {
        is_within_a_billionth(found, plain[own], 1.0)
      }
    }
  }
}

spec fn spins_agree(
  tool: Tool,
  turns_by_input: [TurnRatios],
  pose: [F64],
  derived: OrientationFormulas,
  values: [F64],
) -> Bool {
  derived.spins.size == turns_by_input.size
    and if matrices.spins(tool.chain, pose) returns by_joint {
      every at, turns in turns_by_input { spin_agrees(turns, by_joint, derived.spins[at], values) }
    }
}

spec fn spin_agrees(turns: TurnRatios, by_joint: [Point], spin: Rate, values: [F64]) -> Bool {
  spin.joint == turns.input
    and if point_of(spin.vector, values) returns found
        and turns.spin(by_joint) returns plain
        and spin_scale(turns) returns scale {
          is_within_a_billionth(found, plain, scale)
        }
}

// No NaN or infinity can pass for agreement.
spec fn is_within_a_billionth(found: Point, expected: Point, scale: F64) -> Bool {
  scale.is_finite() and every axis in 0..3 {
    error = (found[axis] - expected[axis]).abs()
    error.is_finite() and error <= 1e-9 * scale
  }
}

spec fn rng_after(sampler: Sampler, sample_count: Int) -> random.Rng {
  if sample_count <= 0 { return random.new(seed) }
  sampler.draw(rng_after(sampler, sample_count - 1)).rng
}
