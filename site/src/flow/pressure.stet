// Finds the pressure in a grid of cells that are joined by pipes. Averaging neighbors only settles
// fine detail, so the broad shape is worked out on coarser copies of the grid. This is multigrid.

const layer_count = 6

// A coarse pipe stands for two fine ones side by side, and is twice as long, so a half would be
// exact. A little more keeps the corrections from overshooting among narrow channels.
const coarse_share: F32 = 0.6

// `east` and `south` say how easily liquid flows from each cell to its neighbor on that side. The
// pressure is right when `supply - loss * pressure` is just what flows on to a cell's neighbors.
// The outermost cells are padding.
pub type Layer {
  width: Size,
  height: Size,
  pub east: List<F32>,
  pub south: List<F32>,
  pub loss: List<F32>,
  pub supply: List<F32>,
  pub readonly pressure: List<F32>,
}

fn Layer.new(width: Size, height: Size) -> Layer {
  zeros = List.filled(width * height, F32(0))
  Layer { width, height, east: zeros, south: zeros, loss: zeros, supply: zeros, pressure: zeros }
}

pub fn Layer.remove_pipes(edit self) {
  @east.fill(0)
  @south.fill(0)
  @loss.fill(0)
  @supply.fill(0)
}

pub type Solver { pub fine: Layer, coarser: List<Layer> }

pub fn Solver.new(width: Size, height: Size) -> Solver {
  coarser = List.filled_by(layer_count - 1, depth => {
    scale = 2 << depth
    Layer((width - 2).ceil_div(scale) + 2, (height - 2).ceil_div(scale) + 2)
  })

  Solver { fine: Layer(width, height), coarser }
}

// Goes on from the pressure that another had found. Nothing else lasts from one step to the next.
pub fn Solver.resume(width: Size, height: Size, take pressure: List<F32>) -> Solver {
  var solver = Solver(width, height)
  solver.fine.pressure = pressure
  solver
}

// Brings the pressure much closer to right. The pipes change slowly, so once a step is enough.
pub fn Solver.settle(edit self) { settle_layers(edit @fine, edit @coarser) }

fn settle_layers(edit layer: Layer, edit coarser: [Layer]) {
  layer.smooth()
  if not coarser.is_empty() {
    coarser[0].summarize(layer)
    settle_layers(edit coarser[0], edit coarser[1..])
    layer.correct(coarser[0])
  }

  layer.smooth()
  layer.smooth()
}

// Balances each cell against its neighbors, first on the light squares of a checkerboard and then
// on the dark, so that no direction is favored.
fn Layer.smooth(edit self) {
  for parity in 0..2 {
    for row in 1..@height - 1 {
      start = row * @width + 1
      for cell in start + (row + parity) % 2..start + @width - 2 by 2 { @balance(cell) }
    }
  }
}

inline fn Layer.balance(edit self, cell: Int) {
  (left, above) = (cell - 1, cell - @width)
  ease = @east[cell] + @east[left] + @south[cell] + @south[above] + @loss[cell]
  if ease == 0 { return }
  across = @east[cell] * @pressure[cell + 1] + @east[left] * @pressure[left]
  down = @south[cell] * @pressure[cell + @width] + @south[above] * @pressure[above]
  @pressure[cell] = (@supply[cell] + across + down) / ease
}

// How much more flows into a cell than out of it.
inline fn Layer.surplus(self, cell: Int) -> F32 {
  (left, above, here) = (cell - 1, cell - @width, @pressure[cell])
  across = @east[cell] * (@pressure[cell + 1] - here) + @east[left] * (@pressure[left] - here)
  down =
    @south[cell] * (@pressure[cell + @width] - here) + @south[above] * (@pressure[above] - here)
  @supply[cell] - @loss[cell] * here + across + down
}

// The cell of this layer that covers a column and a row of the next finer one.
inline fn Layer.covering(self, column: Int, row: Int) -> Int {
  (row + 1) / 2 * @width + (column + 1) / 2
}

// Makes this layer a half-size copy of `fine`, supplied by what's still out of balance there.
fn Layer.summarize(edit self, fine: Layer) {
  @remove_pipes()
  @pressure.fill(0)
  for row in 1..fine.height - 1 {
    for column in 1..fine.width - 1 {
      (cell, block) = (row * fine.width + column, @covering(column, row))
      @loss[block] += fine.loss[cell]
      @supply[block] += fine.surplus(cell)
      if column % 2 == 0 { @east[block] += fine.east[cell] * coarse_share }
      if row % 2 == 0 { @south[block] += fine.south[cell] * coarse_share }
    }
  }
}

fn Layer.correct(edit self, coarse: Layer) {
  for row in 1..@height - 1 {
    for column in 1..@width - 1 {
      @pressure[row * @width + column] += coarse.pressure[coarse.covering(column, row)]
    }
  }
}
