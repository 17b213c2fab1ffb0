// Solves a network's normal equations exactly, by a sparse Cholesky factorization in 3 by 3 blocks.
//
// Each unknown is a vector. The one with the fewest neighbors is always eliminated next, so dead
// ends and plain passages cost almost nothing, and only the junctions of a maze fill in.
import ./geometry { Matrix, TooExtreme, Vector, inverse_root, zero_matrix }

// A symmetric matrix. Each block that's off the diagonal is kept in both its row and its column.
pub type Equations { diagonal: List<Matrix>, rows: List<Map<Size, Matrix>> }

pub fn Equations.new(unknowns: Size) -> Equations {
  Equations {
    diagonal: List.filled(unknowns, zero_matrix),
    rows: List.filled(unknowns, Map<Size, Matrix>()),
  }
}

// Adds an observation of one unknown, with a symmetric weight.
pub fn Equations.anchor(edit self, unknown: Size, weight: Matrix) { @diagonal[unknown] += weight }

// Adds an observation of the difference between two unknowns, with a symmetric weight.
pub fn Equations.link(edit self, first: Size, second: Size, weight: Matrix) {
  require first != second

  @diagonal[first] += weight
  @diagonal[second] += weight
  @subtract_off_diagonal(first, second, weight)
}

fn Equations.subtract_off_diagonal(edit self, row: Size, column: Size, block: Matrix) {
  @rows[row].get_or_insert(column, zero_matrix) -= block
  @rows[column].get_or_insert(row, zero_matrix) -= block.transpose()
}

// One row of the triangular factor. `root` is the inverse root of the unknown's diagonal block, and
// `couplings` has `root` times its block for each neighbor that was eliminated later.
type Pivot { unknown: Size, root: Matrix, couplings: List<(Size, Matrix)> }

// Elimination subtracts from a diagonal block. If almost nothing of `original` is left, then what's
// left is mostly rounding error, and would give a wrong answer that looks settled.
fn Pivot.is_rounding_noise(self, original: Matrix) -> Bool {
  inverse_trace = @root.x.length_squared() + @root.y.length_squared() + @root.z.length_squared()
  (original.x.x + original.y.y + original.z.z) * inverse_trace > 1e14
}

pub type Factors { pivots: List<Pivot> }

// Every unknown has to be anchored, or linked through others to one that is.
pub fn factor(take equations: Equations) -> Factors {
  original_diagonal = copy equations.diagonal
  var left = equations, pivots = List<Pivot>(), is_eliminated = List.filled(left.rows.size, false)

  // This holds (neighbor count, unknown). An entry whose count is out of date is ignored.
  var candidates = Heap<(Size, Size)>()
  for unknown, row in left.rows { candidates.push((row.size, unknown), (a, b) => a < b) }

  while candidates.pop((a, b) => a < b) is some((neighbor_count, unknown)) {
    if is_eliminated[unknown] or neighbor_count != left.rows[unknown].size { continue }
    is_eliminated[unknown] = true
    pivot = left.eliminate(unknown)
    if pivot.is_rounding_noise(original_diagonal[unknown]) { fail TooExtreme {} }
    for (neighbor, _) in pivot.couplings {
      candidates.push((left.rows[neighbor].size, neighbor), (a, b) => a < b)
    }

    pivots.push(pivot)
  }

  Factors { pivots }
}

fn Equations.eliminate(edit self, unknown: Size) -> Pivot {
  root = inverse_root(@diagonal[unknown])
  row = replace(edit @rows[unknown], Map())
  couplings = row.map((neighbor, block) => (neighbor, root * block))
  for index, (neighbor, coupling) in couplings {
    transposed = coupling.transpose()
    _ = @rows[neighbor].swap_remove(unknown)
    @diagonal[neighbor] -= transposed * coupling
    for (other, other_coupling) in couplings[..index] {
      @subtract_off_diagonal(neighbor, other, transposed * other_coupling)
    }
  }

  Pivot { unknown, root, couplings }
}

// Returns the unknowns for which the equations' matrix gives `right_side`.
pub fn Factors.solve(self, take right_side: List<Vector>) -> List<Vector> {
  require right_side.size == @pivots.size

  var values = right_side
  for pivot in @pivots {
    value = pivot.root.apply(values[pivot.unknown])
    values[pivot.unknown] = value
    for (neighbor, coupling) in pivot.couplings {
      values[neighbor] -= coupling.transpose().apply(value)
    }
  }

  for pivot in reverse @pivots {
    var value = values[pivot.unknown]
    for (neighbor, coupling) in pivot.couplings { value -= coupling.apply(values[neighbor]) }
    values[pivot.unknown] = pivot.root.transpose().apply(value)
  }

  values
}
