// Straight-line code in which nothing is computed twice.
import ./robot { JointId }

// An operand is the position of an earlier line.
pub type Operation =
  | input(JointId)
  | number(bits: u64)  // A double, kept as bits so that it can be in a Map's key.
  | sum(Size, Size)
  | difference(Size, Size)
  | product(Size, Size)
  | sine(Size)
  | cosine(Size)

pub fn Operation.operands(self) -> List<Size> {
  match self {
    :input(_) | :number(_) => []
    :sum(a, b) | :difference(a, b) | :product(a, b) => [a, b]
    :sine(a) | :cosine(a) => [a]
  }
}

pub type Code { pub readonly lines: List<Operation>, positions: Map<Operation, Size> }
  claim every at, operation in @lines { @positions.get(operation) == at }
  claim every operation, at in @positions { at < @lines.size and @lines[at] == operation }

  // Nothing is used before it's computed.
  claim every at, operation in @lines { operation.operands().all(operand => operand < at) }

pub proof fn nothing_is_computed_twice(code: Code, a: Size, b: Size) {
  require a < b < code.lines.size
  claim code.lines[a] != code.lines[b]
}

// Whether a line reads this joint, itself or through its operands.
pub spec fn Code.reads(self, line: Int, joint: JointId) -> Bool { reads_in(@lines, line, joint) }

// Whether the line is there, and doesn't read this joint.
pub spec fn Code.avoids(self, line: Int, joint: JointId) -> Bool {
  0 <= line < @lines.size and not @reads(line, joint)
}

// Whether the lines of `earlier` still avoid all that they did.
pub spec fn Code.extends(self, earlier: Code) -> Bool {
  earlier.lines.size <= @lines.size and every line in 0..earlier.lines.size {
    every joint: JointId { @reads(line, joint) == earlier.reads(line, joint) }
  }
}

proof fn later_lines_change_nothing(
  earlier: [Operation],
  lines: [Operation],
  line: Int,
  joint: JointId,
) {
  require earlier.is_prefix_of(lines) and line < earlier.size
  decreases max(line, 0)
  claim reads_in(lines, line, joint) == reads_in(earlier, line, joint)

  if earlier.get(line) is some(:sum(a, b) | :difference(a, b) | :product(a, b)) {
    if a < line { later_lines_change_nothing(earlier, lines, a, joint) }
    if b < line { later_lines_change_nothing(earlier, lines, b, joint) }
  }

  if earlier.get(line) is some(:sine(a) | :cosine(a)) and a < line {
    later_lines_change_nothing(earlier, lines, a, joint)
  }
}

// Whether a line for this operation would avoid the joint.
pub spec fn Code.would_avoid(self, operation: Operation, joint: JointId) -> Bool {
  match operation {
    :input(id) => id != joint
    :number(_) => true
    :sum(a, b) | :difference(a, b) | :product(a, b) => @avoids(a, joint) and @avoids(b, joint)
    :sine(a) | :cosine(a) => @avoids(a, joint)
  }
}

spec fn reads_in(lines: [Operation], line: Int, joint: JointId) -> Bool {
  decreases max(line, 0)

  if not 0 <= line < lines.size { return false }
  match lines[line] {
    :input(id) => id == joint
    :number(_) => false
    :sum(a, b) | :difference(a, b) | :product(a, b) =>
      (a < line and reads_in(lines, a, joint)) or (b < line and reads_in(lines, b, joint))
    :sine(a) | :cosine(a) => a < line and reads_in(lines, a, joint)
  }
}

pub fn Code.new() -> Code { Code { lines: [], positions: Map() } }

pub fn Code.find(self, operation: Operation) -> Size? {
  claim if result is some(line) {
    every joint: JointId {
      if @would_avoid(operation, joint) { @avoids(line, joint) }
    }
  }

  @positions.get(operation)
}

// Returns the line that computes `operation`, and adds it if there's none yet.
pub fn Code.line_for(edit self, operation: Operation) -> Size {
  proved require operation is not :sine(_) | :cosine(_)
  claim result < @lines.size and @lines[result] == operation
  claim (old @lines).is_prefix_of(@lines) and @extends(old self)
  claim every joint: JointId {
    if (old self).would_avoid(operation, joint) { @avoids(result, joint) }
  }

  @find_or_add(operation)
}

// This is apart from `line_for` so that a claim can say who may take a sine.
pub fn Code.sine_and_cosine_for(edit self, angle: Size) -> (Size, Size) {
  claim @lines.get(result.0) == :sine(angle) and @lines.get(result.1) == :cosine(angle)
  claim @extends(old self)
  claim every joint: JointId {
    if (old self).avoids(angle, joint) { @avoids(result.0, joint) and @avoids(result.1, joint) }
  }

  sine = @find_or_add(:sine(angle))
  (sine, @find_or_add(:cosine(angle)))
}

fn Code.find_or_add(edit self, operation: Operation) -> Size {
  require operation.operands().all(operand => operand < @lines.size)
  claim result < @lines.size and @lines[result] == operation
  claim (old @lines).is_prefix_of(@lines) and @extends(old self)
  claim every joint: JointId {
    if (old self).would_avoid(operation, joint) { @avoids(result, joint) }
  }

  if @find(operation) is some(line) { return line }
  @positions[operation] = @lines.size
  @lines.push(operation)
  prove every line in 0..old @lines.size {
    every joint: JointId {
      reads_in(@lines, line, joint) == reads_in(old @lines, line, joint)
    }
  } by {
    later_lines_change_nothing(old @lines, @lines, line, joint)
  }

  @lines.size - 1
}

// Returns the lines that `wanted` depend on, themselves included, in order.
pub fn Code.needed_for(self, wanted: [Size]) -> List<Size> {
  claim every line in wanted { result.has(line) }
  claim has_all_operands(@lines, result, result.size)

  var search = Search { found: [], is_found: List.filled(@lines.size, false) }, next = 0
  search.add_all(wanted)
  while next < search.found.size {
    operation = @lines[search.found[next]]
    search.add_all(operation.operands())
    next += 1
  }

  search.found.sorted()
}

// Whether `found` has the operands of its own first `count` lines.
spec fn has_all_operands(lines: [Operation], found: [Size], count: Int) -> Bool {
  every at, line in found {
    at >= count
      or (line < lines.size and every operand in lines[line].operands() { found.has(operand) })
  }
}

type Search { found: List<Size>, is_found: List<Bool> }
  claim every line, is_marked in @is_found {
    if is_marked { @found.has(line) }
  }

fn Search.add_all(edit self, lines: [Size]) {
  claim (old @found).is_prefix_of(@found)
  claim every line in lines { @found.has(line) }

  for line in lines {
    if @is_found[line] { continue }
    @is_found[line] = true
    @found.push(line)
  }
}

// Returns the joints that any of these lines reads.
pub fn Code.joints_read(self, wanted: [Size]) -> List<JointId> {
  claim every line in wanted {
    every joint: JointId {
      if @reads(line, joint) { result.has(joint) }
    }
  }

  needed = @needed_for(wanted)
  prove every line in wanted {
    every joint: JointId {
      if @reads(line, joint) {
        any at in needed { @lines.get(at) == :input(joint) }
      }
    }
  } by {
    search_finds_input(self, needed, line, joint)
  }

  needed.filter_map(line => if @lines[line] is :input(id) { id } else { none })
}

proof fn search_finds_input(code: Code, found: [Size], line: Size, joint: JointId) {
  require has_all_operands(code.lines, found, found.size)
  require found.has(line)
  decreases line
  claim if code.reads(line, joint) {
    any at in found { code.lines.get(at) == :input(joint) }
  }

  if code.lines.get(line) is some(:sum(a, b) | :difference(a, b) | :product(a, b)) {
    search_finds_input(code, found, a, joint)
    search_finds_input(code, found, b, joint)
  }

  if code.lines.get(line) is some(:sine(a) | :cosine(a)) {
    search_finds_input(code, found, a, joint)
  }
}

// Copies just the lines that `wanted` depend on, and returns where each of them now is.
pub fn Code.copy_from(edit self, draft: Code, wanted: [Size]) -> Map<Size, Size> {
  claim @extends(old self)
  claim @has_copies(draft, result)

  var moved = Map<Size, Size>()
  for line in draft.needed_for(wanted) {
    invariant @extends(old self) and @has_copies(draft, moved)

    copied = @find_or_add(match draft.lines[line] {
      :input(joint) => :input(joint)
      :number(bits) => :number(bits)
      :sum(a, b) => :sum(moved[a], moved[b])
      :difference(a, b) => :difference(moved[a], moved[b])
      :product(a, b) => :product(moved[a], moved[b])
      :sine(a) => :sine(moved[a])
      :cosine(a) => :cosine(moved[a])
    })

    moved[line] = copied
  }

  moved
}

// Whether each line that was moved avoids all that it did in the draft.
pub spec fn Code.has_copies(self, draft: Code, moved: Map<Size, Size>) -> Bool {
  every line, copied in moved {
    copied < @lines.size and every joint: JointId {
      if draft.avoids(line, joint) { @avoids(copied, joint) }
    }
  }
}

// Returns every line's value at a pose, which has a value for each joint.
pub fn Code.evaluate(self, pose: [F64]) -> List<F64> {
  var values = List<F64>()
  for operation in @lines {
    values.push(match operation {
      :input(joint) => pose[Int(joint)]
      :number(bits) => F64.from_bits(bits)
      :sum(a, b) => values[a] + values[b]
      :difference(a, b) => values[a] - values[b]
      :product(a, b) => values[a] * values[b]
      :sine(a) => values[a].sin_full_range()
      :cosine(a) => values[a].cos_full_range()
    })
  }

  values
}

test "asking for the same operation again adds no line" {
  var code = Code()
  two = code.line_for(:number(F64(2).bits()))
  (sine, cosine) = code.sine_and_cosine_for(two)
  _ = code.line_for(:difference(two, sine))
  expect code.sine_and_cosine_for(two) == (sine, cosine)
  expect code.line_for(:number(F64(2).bits())) == two
  expect code.evaluate([]) == [2.0, F64(2).sin(), F64(2).cos(), 2.0 - F64(2).sin()]
}
