// The terms that claims about formulas use. None of this runs.
part of formulas

spec fn ToolFormulas.has_just_joints_of(
  self,
  tool: Tool,
  joint_values: [Linear],
  code: Code,
) -> Bool {
  every joint: JointId {
    linear.moves(joint, tool.chain, joint_values) == (any rate in @rates { rate.joint == joint })
      and (linear.moves(joint, tool.chain, joint_values) or @avoids(code, joint))
  }
}

spec fn ToolFormulas.is_oriented_as(self, tool: Tool) -> Bool {
  orientation = @orientation else return not tool.wants_orientation
  tool.wants_orientation and have_same_joints(orientation.spins, @rates)
}

spec fn have_same_joints(a: [Rate], b: [Rate]) -> Bool {
  a.size == b.size and every at, rate in a { rate.joint == b[at].joint }
}

spec fn ToolFormulas.is_labeled_as(self, tool: Tool) -> Bool {
  @name == tool.name and @comment == tool.comment
}

// Whether a joint appears in a tool's formulas: as one that it has a rate or a spin for, or as an
// input.
pub spec fn ToolFormulas.mentions(self, code: Code, joint: JointId) -> Bool {
  any_reads(code, @position, joint)
    or any_mentions(code, @rates, joint)
    or (@orientation is some(orientation) and orientation.mentions(code, joint))
}

spec fn OrientationFormulas.mentions(self, code: Code, joint: JointId) -> Bool {
  (any vector in @own_axes { any_reads(code, vector, joint) }) or any_mentions(code, @spins, joint)
}

spec fn any_mentions(code: Code, rates: [Rate], joint: JointId) -> Bool {
  any rate in rates { rate.joint == joint or any_reads(code, rate.vector, joint) }
}

spec fn any_reads(code: Code, vector: [Output; 3], joint: JointId) -> Bool {
  any output in vector { code.reads(output.line, joint) }
}

// This and those below say that a value's lines are all in `code`, and that none reads the joint.
spec fn ToolFormulas.avoids(self, code: Code, joint: JointId) -> Bool {
  outputs_avoid(@position, code, joint)
    and (every rate in @rates { outputs_avoid(rate.vector, code, joint) })
    and if @orientation is some(orientation) { orientation.avoids(code, joint) }
}

spec fn OrientationFormulas.avoids(self, code: Code, joint: JointId) -> Bool {
  (every vector in @own_axes { outputs_avoid(vector, code, joint) })
    and every spin in @spins { outputs_avoid(spin.vector, code, joint) }
}

spec fn outputs_avoid(vector: [Output; 3], code: Code, joint: JointId) -> Bool {
  every output in vector { code.avoids(output.line, joint) }
}

spec fn avoid(values: [Value], code: Code, joint: JointId) -> Bool {
  every value in values { value.avoids(code, joint) }
}

spec fn vectors_avoid(vectors: [Vector], code: Code, joint: JointId) -> Bool {
  every vector in vectors { avoid(vector, code, joint) }
}

spec fn rotations_avoid(rotations: [Rotation], code: Code, joint: JointId) -> Bool {
  every rotation in rotations { rotation.avoids(code, joint) }
}

spec fn hinges_avoid(hinges: [Hinge], code: Code, joint: JointId) -> Bool {
  every hinge in hinges { avoid(hinge.direction, code, joint) }
}
