import ./robot { JointId }
import ./testing/robots { arm }

fn joint(at: Size) -> Linear {
  linear.of_joint(JointId.at(arm("turning a about z, turning b about z").joints, at))
}

fn degrees(count: Int) -> Linear { linear.of_constant(ratio.whole(count)) }

fn value_at(code: Code, value: Value, pose: [F64]) -> F64 {
  line = value.line else return value.factor
  value.factor * code.evaluate(pose)[line]
}

test "zeros, ones, signs and like terms cost nothing" {
  var code = Code()
  a = of_length(edit code, joint(0))
  expect multiply(edit code, a, zero) == zero
  expect multiply(edit code, constant(-1.0), a) == a.negated()
  expect add(edit code, zero, a) == a
  expect add(edit code, a, a.negated()) == zero
  expect add(edit code, a.scaled(2.0), a) == a.scaled(3.0)
  expect code.lines.size == 1
}

test "the order of operands doesn't stop a line from being shared" {
  var code = Code()
  a = of_length(edit code, joint(0))
  b = of_length(edit code, joint(1))
  sum = add(edit code, a, b)
  difference = add(edit code, a, b.negated())
  product = multiply(edit code, a, b)
  expect add(edit code, b.scaled(-3.0), a.scaled(-3.0)) == sum.scaled(-3.0)
  expect add(edit code, b, a.negated()) == difference.negated()
  expect multiply(edit code, b.negated(), a) == product.negated()
  expect code.lines.size == 5
}

test "an angle shares its sine and cosine with its reverse, and with those right angles away" {
  var code = Code(), known = Rotations()
  offset = each(0, 10, 45, -45)
  for quarters in -4..=4 {
    for sign in [1.0, -1.0] {
      angle = joint(0).plus(joint(1).negated()).plus(degrees(offset + 90 * quarters))
      rotation = of_angle(edit code, edit known, if sign < 0.0 { angle.negated() } else { angle })
      radians = sign * (0.3 - 0.8 + F64(offset + 90 * quarters).to_radians())
      expect value_at(code, rotation.sine, [0.3, 0.8]).is_near(radians.sin(), 1e-14)
      expect value_at(code, rotation.cosine, [0.3, 0.8]).is_near(radians.cos(), 1e-14)
    }
  }

  expect code.lines.count(line => line is :sine(_) | :cosine(_)) == 2
}

test "a fixed angle becomes two numbers, which are exact for a right angle" {
  var code = Code(), known = Rotations()
  for count in -400..=400 {
    rotation = of_angle(edit code, edit known, degrees(count))
    radians = F64(count).to_radians()
    expect rotation.sine.factor.is_near(radians.sin(), 1e-14)
    expect rotation.cosine.factor.is_near(radians.cos(), 1e-14)
    expect rotation.sine == of_angle(edit code, edit known, degrees(90 - count)).cosine
    if count % 90 == 0 { expect rotation.sine.factor == radians.sin().round() }
  }

  expect code.lines.is_empty()
}
