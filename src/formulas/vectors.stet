// Arithmetic on vectors of symbolic values.
part of formulas

type Vector = [Value; 3]

const zero_vector: Vector = [algebra.zero; 3]

fn unit_vector(along: Size) -> Vector {
  by_axis(axis => if axis == along { algebra.constant(1.0) } else { algebra.zero })
}

fn of_offset(edit code: Code, offset: [Linear; 3]) -> Vector {
  claim code.extends(old code)
  claim every joint: JointId {
    if (every length in offset { not length.has(joint) }) { avoid(result, code, joint) }
  }

  by_axis(axis => algebra.of_length(edit code, offset[axis]))
}

fn add(edit code: Code, a: Vector, b: Vector) -> Vector {
  claim code.extends(old code)
  claim every joint: JointId {
    if avoid(a, old code, joint) and avoid(b, old code, joint) { avoid(result, code, joint) }
  }

  by_axis(axis => algebra.add(edit code, a[axis], b[axis]))
}

fn rotate(edit code: Code, vector: Vector, about: Axis, by: Rotation) -> Vector {
  claim code.extends(old code)
  claim every joint: JointId {
    if avoid(vector, old code, joint) and by.avoids(old code, joint) { avoid(result, code, joint) }
  }

  (u, v) = (Int(about.next), Int(about.next.next))
  var turned = vector
  turned[u] = dot(edit code, [by.cosine, by.sine.negated()], [vector[u], vector[v]])
  turned[v] = dot(edit code, [by.sine, by.cosine], [vector[u], vector[v]])
  turned
}

fn dot(edit code: Code, a: [Value; 2], b: [Value; 2]) -> Value {
  claim code.extends(old code)
  claim every joint: JointId {
    if avoid(a, old code, joint) and avoid(b, old code, joint) { result.avoids(code, joint) }
  }

  first = algebra.multiply(edit code, a[0], b[0])
  second = algebra.multiply(edit code, a[1], b[1])
  algebra.add(edit code, first, second)
}

fn outputs(edit code: Code, vector: Vector) -> [Output; 3] {
  claim code.extends(old code)
  claim every joint: JointId {
    if avoid(vector, old code, joint) { outputs_avoid(result, code, joint) }
  }

  by_axis(axis => Output {
    line: vector[axis].unsigned_line(edit code),
    is_negated: vector[axis].factor < 0.0,
  })
}
