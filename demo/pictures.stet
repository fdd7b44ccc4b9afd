// Saves identity.bmp, heap.bmp and courtyard.bmp in the working folder.

import io
import sandpile { Board, Layout }

// The colors for 0 to 3 chips, and then for a drain and a wall.
const palette: [u32; 6] = [0x14213d, 0x2a9d8f, 0xf4e9cd, 0xe76f51, 0x000000, 0x6c757d]

fn color_at(board: Board, x: Int, y: Int) -> u8 {
  match board.layout.ground_at(x, y) {
    :floor => u8(board.chips_at(x, y))
    :drain => 4
    :wall => 5
  }
}

// A BMP file with a pixel for each cell.
fn picture(board: Board) -> List<u8> {
  (width, height) = (board.layout.width, board.layout.height)
  (start, stride) = (54 + 4 * palette.size, width.round_up(4))
  var file: List<u8> = ['B', 'M']
  for field in [start + stride * height, 0, start, 40, width, height] { file.put_le32(u32(field)) }
  file.put_le16(1)  // One plane,
  file.put_le16(8)  // of a byte for each pixel.
  for field in [0, 0, 0, 0, palette.size, 0] { file.put_le32(u32(field)) }
  for color in palette { file.put_le32(color) }
  for y in reverse 0..height {
    for x in 0..stride { file.push(color_at(board, x, y)) }
  }

  file
}

fn main() {
  io.save("identity.bmp", picture(Board.identity(Layout.rectangle(512, 512))))

  var heap = Board.new(Layout.rectangle(512, 512))
  heap.drop(256, 256, 450_000)
  io.save("heap.bmp", picture(heap))

  // A round yard, with a walled pillar in the middle.
  courtyard = Layout.new(512, 512, :drain, (x, y) => {
    (dx, dy) = ((2 * x - 511).abs(), (2 * y - 511).abs())
    if dx + dy < 160 { :wall } else if dx * dx + dy * dy > 510 * 510 { :drain } else { :floor }
  })

  io.save("courtyard.bmp", picture(Board.identity(courtyard)))
}
