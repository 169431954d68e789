# An instrument arm that pivots about the incision, and a camera on the same cart.
# Lengths are in meters.

link cart on base
  sliding lift along z
  move z 0.9

# A double parallelogram keeps the shaft pointing through the incision.
link yoke on cart
  move x 0.3
  turn y 30
  turning yaw about x
link upright on yoke
  turning pitch about y
  move z 0.25
link beam on upright
  turning beam_pitch about y
  move x 0.4
link holder on beam
  turning holder_pitch about y
  turn x 180
gear beam_pitch = -pitch
gear holder_pitch = pitch

link shaft on holder
  sliding insertion along z
  move z 0.25
  turning roll about z

# The jaw's cable runs over the wrist's pulley, so bending the wrist also swings the jaw.
link cable_drum on holder
  turning drum about z
link wrist on shaft
  turning bend about x
  move z 0.009
tool jaw on wrist
  turning swing about y
  move z 0.012
gear swing = 1/2 * drum - 0.68 * bend

tool camera on cart
  move y 0.2
  turning pan about z
  move x 0.35
