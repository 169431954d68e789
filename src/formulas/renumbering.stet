// Points a tool's formulas at their lines' new places, once those are copied out of the draft.
// `moved` gives each line's new position by its old one.
part of formulas

fn ToolFormulas.renumbered(self, moved: Map<Size, Size>) -> ToolFormulas {
  claim result.name == @name and result.comment == @comment
  claim is_renumbered(@position, result.position, moved)
  claim are_renumbered(@rates, result.rates, moved)
  claim (result.orientation is none) == (@orientation is none)
  claim if @orientation is some(before) and result.orientation is some(after) {
    are_renumbered(before.spins, after.spins, moved) and every own in 0..3 {
      is_renumbered(before.own_axes[own], after.own_axes[own], moved)
    }
  }

  ToolFormulas {
    name: @name,
    comment: @comment,
    position: renumber(@position, moved),
    rates: renumber_rates(@rates, moved),
    orientation: @orientation.map(orientation => orientation.renumbered(moved)),
  }
}

fn OrientationFormulas.renumbered(self, moved: Map<Size, Size>) -> OrientationFormulas {
  OrientationFormulas {
    own_axes: by_axis(own => renumber(@own_axes[own], moved)),
    spins: renumber_rates(@spins, moved),
  }
}

fn renumber_rates(rates: [Rate], moved: Map<Size, Size>) -> List<Rate> {
  claim are_renumbered(rates, result, moved)

  rates.map(rate => Rate { ..rate, vector: renumber(rate.vector, moved) })
}

fn renumber(vector: [Output; 3], moved: Map<Size, Size>) -> [Output; 3] {
  by_axis(axis => Output { ..vector[axis], line: moved[vector[axis].line] })
}

spec fn are_renumbered(before: [Rate], after: [Rate], moved: Map<Size, Size>) -> Bool {
  after.size == before.size and every at, rate in before {
    after[at].joint == rate.joint and is_renumbered(rate.vector, after[at].vector, moved)
  }
}

spec fn is_renumbered(before: [Output; 3], after: [Output; 3], moved: Map<Size, Size>) -> Bool {
  every axis in 0..3 { moved.get(before[axis].line) == after[axis].line }
}
