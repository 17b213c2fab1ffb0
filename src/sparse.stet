// Solves a network's normal equations exactly, by a sparse Cholesky factorization in 3 by 3 blocks.
//
// Each unknown is a vector. The one with the fewest neighbors is always eliminated next, so dead
// ends and plain passages cost almost nothing, and only the junctions of a maze fill in.
import ./geometry { Matrix, TooExtreme, Vector, inverse_root, zero_matrix }

// A symmetric matrix. Each block that's off the diagonal is kept in both its row and its column.
//
// It keeps each row's sum in place of its diagonal block. Otherwise eliminating one end of a very
// heavy link would subtract that weight from the other's block, and lose the light ones in
// rounding.
pub type Equations { row_sums: List<Matrix>, rows: List<Map<Size, Matrix>> }

pub fn Equations.new(unknowns: Size) -> Equations {
  Equations {
    row_sums: List.filled(unknowns, zero_matrix),
    rows: List.filled(unknowns, Map<Size, Matrix>()),
  }
}

// Adds an observation of one unknown, with a symmetric weight.
pub fn Equations.anchor(edit self, unknown: Size, weight: Matrix) { @row_sums[unknown] += weight }

// Adds an observation of the difference between two unknowns, with a symmetric weight.
pub fn Equations.link(edit self, first: Size, second: Size, weight: Matrix) {
  require first != second

  @subtract_off_diagonal(first, second, weight)
}

fn Equations.diagonal(self, unknown: Size) -> Matrix {
  var rest = @row_sums[unknown]
  for _, block in @rows[unknown] { rest -= block }
  rest
}

fn Equations.subtract_off_diagonal(edit self, row: Size, column: Size, block: Matrix) {
  @rows[row].get_or_insert(column, zero_matrix) -= block
  @rows[column].get_or_insert(row, zero_matrix) -= block.transpose()
}

// One row of the triangular factor. `root` is the inverse root of the unknown's diagonal block, and
// `couplings` has `root` times its block for each neighbor that was eliminated later. `row_sum` is
// `root` times the sum of its row.
type Pivot { unknown: Size, root: Matrix, couplings: List<(Size, Matrix)>, row_sum: Matrix }

// Past these, a light weight is mostly lost in a heavy one's rounding error, which would give a
// wrong answer that looks settled. The second includes the links that were eliminated earlier.
const max_ratio_in_pivot = 1e14
const max_ratio_at_unknown = 1e18

// About how many times the heaviest direction of `block` outweighs the lightest of a pivot.
pub fn weight_ratio(block: Matrix, root: Matrix) -> F64 {
  inverse_trace = root.x.length_squared() + root.y.length_squared() + root.z.length_squared()
  (block.x.x + block.y.y + block.z.z) * inverse_trace
}

pub type Factors {
  pivots: List<Pivot>,
  turns: List<Size>,  // the index of each unknown's pivot
}

// Every unknown has to be anchored, or linked through others to one that is.
pub fn factor(take equations: Equations) -> Factors {
  original_diagonal = List.filled_by(equations.rows.size, unknown => equations.diagonal(unknown))
  var left = equations, pivots = List<Pivot>(), is_eliminated = List.filled(left.rows.size, false)

  // This holds (neighbor count, unknown). An entry whose count is out of date is ignored.
  var candidates = Heap<(Size, Size)>()
  for unknown, row in left.rows { candidates.push((row.size, unknown), (a, b) => a < b) }

  while candidates.pop((a, b) => a < b) is some((neighbor_count, unknown)) {
    if is_eliminated[unknown] or neighbor_count != left.rows[unknown].size { continue }
    is_eliminated[unknown] = true
    pivot = left.eliminate(unknown)
    if weight_ratio(original_diagonal[unknown], pivot.root) > max_ratio_at_unknown {
      fail TooExtreme {}
    }

    for (neighbor, _) in pivot.couplings {
      candidates.push((left.rows[neighbor].size, neighbor), (a, b) => a < b)
    }

    pivots.push(pivot)
  }

  var turns: List<Size> = List.filled(pivots.size, 0)
  for turn, pivot in pivots { turns[pivot.unknown] = turn }
  Factors { pivots, turns }
}

fn Equations.eliminate(edit self, unknown: Size) -> Pivot {
  diagonal = @diagonal(unknown)
  root = inverse_root(diagonal)
  if weight_ratio(diagonal, root) > max_ratio_in_pivot { fail TooExtreme {} }

  row_sum = root * @row_sums[unknown]
  row = replace(edit @rows[unknown], Map())
  couplings = row.map((neighbor, block) => (neighbor, root * block))
  for (neighbor, coupling) in couplings {
    transposed = coupling.transpose()
    @row_sums[neighbor] -= transposed * row_sum
    edit blocks = @rows[neighbor]
    _ = blocks.swap_remove(unknown)
    for (other, other_coupling) in couplings {
      if other != neighbor {
        blocks.get_or_insert(other, zero_matrix) -= transposed * other_coupling
      }
    }
  }

  Pivot { unknown, root, couplings, row_sum }
}

// Returns the unknowns for which the equations' matrix gives `right_side`.
pub fn Factors.solve(self, take right_side: List<Vector>) -> List<Vector> {
  require right_side.size == @pivots.size

  var values = right_side
  for pivot in @pivots {
    value = pivot.root.apply(values[pivot.unknown])
    values[pivot.unknown] = value
    for (neighbor, coupling) in pivot.couplings {
      values[neighbor] -= coupling.transpose().apply(value)
    }
  }

  for pivot in reverse @pivots {
    var value = values[pivot.unknown]
    for (neighbor, coupling) in pivot.couplings { value -= coupling.apply(values[neighbor]) }
    values[pivot.unknown] = pivot.root.transpose().apply(value)
  }

  values
}

// The covariance of a sum of unknowns, each times its number, if each observation's weight is the
// inverse of its covariance. This is the first half of `solve`, on just the pivots that it reaches.
pub fn Factors.covariance_of_sum(self, terms: [(Size, F64)]) -> Matrix {
  var pending = Map<Size, Matrix>(), waiting = Heap<Size>(), covariance = zero_matrix
  for (unknown, times) in terms {
    if not pending.has(unknown) { waiting.push(@turns[unknown], (a, b) => a < b) }
    pending.get_or_insert(unknown, zero_matrix) += Matrix.identity() * times
  }

  while waiting.pop((a, b) => a < b) is some(turn) {
    pivot = @pivots[turn]
    value = pivot.root * (pending.swap_remove(pivot.unknown) else panic("it's waiting"))
    covariance += value.transpose() * value
    for (neighbor, coupling) in pivot.couplings {
      if not pending.has(neighbor) { waiting.push(@turns[neighbor], (a, b) => a < b) }
      pending.get_or_insert(neighbor, zero_matrix) -= coupling.transpose() * value
    }
  }

  covariance
}

// The covariance of each unknown, and of the difference between any two that are linked.
pub type Covariances {
  turns: List<Size>,
  own: List<Matrix>,      // by turn
  gaps: List<List<Gap>>,  // by turn, with one for each later neighbor, in the order of their turns
}

// The covariance of two unknowns' difference, in two parts. `outward` is that of earlier - later
// with the earlier, and `inward` is that of later - earlier with the later. If this kept the
// covariance of one with the other, as is usual, a very exact link's would be lost in rounding.
type Gap { later: Size, outward: Matrix, inward: Matrix }

// Takahashi's method, which takes about as long as factoring did. Each unknown is a weighted mean
// of its later neighbors and of zero, plus its own error, so its covariances follow from theirs.
pub fn Factors.covariances(self) -> Covariances {
  var own = List.filled(@pivots.size, zero_matrix), gaps = List.filled(@pivots.size, List<Gap>())
  for turn, pivot in reverse @pivots {
    unwind = pivot.root.transpose()
    shares = pivot.couplings
      .map(((neighbor, coupling)) => (@turns[neighbor], -(unwind * coupling)))
      .sorted_by(((later, _)) => later)
    share_of_zero = unwind * pivot.row_sum
    var row = shares.map(((later, _)) => {
      Gap { later, outward: zero_matrix, inward: share_of_zero * own[later] }
    })

    add_gaps_between(edit row, shares, gaps)
    var common = unwind * pivot.root
    for index, (later, share) in shares {
      common -= row[index].inward * share.transpose()
      own[turn] += own[later] * share.transpose()
    }

    own[turn] += common
    for edit gap in row { gap.outward += common }
    gaps[turn] = row
  }

  Covariances { turns: @turns, own, gaps }
}

// Adds what the gaps between an unknown's neighbors give to its own. A hunt spends most of its time
// here, so it finds them by walking two sorted lists, and not by a Map.
fn add_gaps_between(edit row: [Gap], shares: [(Size, Matrix)], gaps: [List<Gap>]) {
  for first, (earlier, first_share) in shares {
    known = gaps[earlier]
    var at = 0
    for second in first + 1..shares.size {
      // Eliminating the unknown linked all its neighbors, so this is always there.
      (later, second_share) = shares[second]
      while known[at].later != later { at += 1 }

      row[first].inward += second_share * known[at].outward
      row[first].outward += known[at].inward * second_share.transpose()
      row[second].inward += first_share * known[at].inward
      row[second].outward += known[at].outward * first_share.transpose()
    }
  }
}

// The two have to be linked, unless one is none, which stands for a value that's known exactly.
pub fn Covariances.of_difference(self, first: Size?, second: Size?) -> Matrix {
  match (first, second) {
    (some(a), some(b)) => {
      (earlier, later) = (min(@turns[a], @turns[b]), max(@turns[a], @turns[b]))
      gap = @gaps[earlier].first_where(each => each.later == later) else panic("they're linked")
      gap.outward + gap.inward
    }
    (some(only), none) | (none, some(only)) => @own[@turns[only]]
    (none, none) => zero_matrix
  }
}
