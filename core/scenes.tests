// Sets up a board for the tests of the engine's parts.

import ./field { Field }
import ./grid { Grid }
import ./layout { Layout }
import ./move { Start }
import ./terrain { Tiling }

// It owns what a `Start` borrows. Unlike a pile's, its chips can be set by hand.
pub data Scene { layout: Layout, tiling: Tiling, grid: Grid }

pub fn Scene.empty(take layout: Layout) -> Scene {
  Scene { tiling: Tiling.new(layout), grid: Grid.new(layout.width, layout.height), layout }
}

// It calls `chips_at` for each floor cell, in reading order.
pub fn Scene.new(layout: Layout, chips_at: fn(Int, Int) -> Int) -> Scene {
  var scene = Scene.empty(layout)
  for y in 0..layout.height {
    for x in 0..layout.width {
      if layout.ground_at(x, y) == :floor { scene.grid.set(x, y, chips_at(x, y)) }
    }
  }

  scene
}

pub fn Scene.start(self) -> Start { Start { layout: @layout, tiling: @tiling, grid: @grid } }

pub fn Scene.field(self) -> Field { Field.new(@grid.columns, @grid.rows) }
