// Lets a test give a whole header by just what's particular to it.
//
// This shares nothing with c_header.stet. A test writes out its header's checksum too, so a slip in
// the printer can't pass even if it's copied here.
import server/scenarios { CommandResult }

pub data Header {
  name: Text = "arm",
  checksum: Text,
  joints: List<(Text, Text)> = [],  // Each input's name, and the comment on its field.
  ignores_joints: Bool = false,     // Whether the function starts with `(void)in;`.
  tools: List<Tool>,
}

// Each line of `code` is a constant, as in `t1 = 0.5 * c_a`, or one of the tool's vectors, as in
// `position = [t1, 0.0, 0.0]`. The tool's struct has those vectors, in the same order.
pub data Tool { name: Text, comment: Text? = none, code: Text }

pub fn expect_header(result: CommandResult, header: Header) {
  expect result.exit_code == 0
  expect result.stdout == header.text()
}

pub fn Header.text(self) -> Text {
  input = if @joints.is_empty() { "" } else { "const struct {@name}_joints *in, " }
  unused = if @ignores_joints { "    (void)in;\n" } else { "" }
  """
    // Generated by jointgen. Change the robot's description, and not this file.
    #ifndef JOINTGEN_{@name}_{@checksum}_H
    #define JOINTGEN_{@name}_{@checksum}_H

    #include <math.h>

    {@joints_struct()}{@legend()}
    struct {@name}_tools \{
    {@tools.map(tool => tool.member()).join("")}};

    static inline void {@name}_kinematics({input}struct {@name}_tools *out)
    \{
    {unused}{@tools.map(tool => tool.statements()).join("\n")}}

    #endif

    """
}

fn Header.joints_struct(self) -> Text {
  if @joints.is_empty() { return "" }
  fields = @joints.map(((name, comment)) => "    double q_{name};  // {comment}\n")
  "struct {@name}_joints \{\n{fields.join("")}};\n\n"
}

fn Header.legend(self) -> Text {
  positions = """
    // Each vector is x, y and z in the base's frame. per_JOINT is how fast the position changes with
    // that joint, for each radian or unit of length.
    """
  if not @tools.any(tool => tool.code.contains("x_axis = [")) { return positions }
  """
    {positions}
    // x_axis, y_axis and z_axis are the tool's own axes. spin_JOINT is how fast the tool turns with
    // that joint, in radians for each radian or unit of length.
    """
}

fn Tool.member(self) -> Text {
  var text = "    struct \{\n"
  for line in @code.lines() {
    if line.cut_text(" = [") is (vector, some(_)) { text.add("        double {vector}[3];\n") }
  }

  text + "    } tool_{@name};{@comment.map(comment => "  // {comment}") else ""}\n"
}

fn Tool.statements(self) -> Text {
  var text = "    // {@name}{@comment.map(comment => ": {comment}") else ""}\n"
  for line in @code.lines() {
    if line.cut_text(" = [") is (vector, some(entries)) {
      for axis, entry in entries.trim_suffix("]").split_text(", ").list() {
        text.add("    out->tool_{@name}.{vector}[{axis}] = {entry};\n")
      }
    } else {
      text.add("    const double {line};\n")
    }
  }

  text
}
