// How often each cell toppled in a move that has ended.

import ./avalanche { Avalanche }
import ./field { Place }
import ./fold { Fold }
import ./lanes { Plane }

// It has counts for each color of the tiles that the move reached, which are a fold's if it had
// one.
pub data Tally { fold: Fold?, tiles: Map<Place, [List<Plane>; 2]> = Map() }

pub fn Tally.at(self, x: Size, y: Size) -> i128 {
  (place, across, down) = @fold.map(fold => fold.find(x, y)) else (Place.of(x, y), x, y)
  counts = @tiles.get(place) else return 0
  lanes.count_at(counts[(across + down) % 2], across, down)
}

// What adding the identity to a recurring board sets off. That's the same for all of them, since
// the topplings have to take away its chips.
pub data Remembered { avalanche: Avalanche, tally: Frozen<Tally> }
