// The work of an art program and a game, written as an ordinary caller would write it. Each job
// prints a digest of its answers, and logs its time. Its arguments choose the jobs to run, as
// `chosen_jobs` says.

import random
import sandpile { Avalanche, Board, Layout }
import ./helpers { chosen_jobs }

fn mix(digest: u64, number: Int) -> u64 { (digest ^ u64.wrap(number)) *% 0x100_0000_01b3 }

fn mix_avalanche(digest: u64, avalanche: Avalanche) -> u64 {
  var mixed = mix(mix(mix(digest, Int(avalanche.topplings)), avalanche.area), avalanche.drained)
  if avalanche.bounds is some(bounds) {
    mixed = mix(mix(mix(mix(mixed, bounds.left), bounds.top), bounds.right), bounds.bottom)
  }

  mixed
}

// Reads every cell, a row of pixels at a time.
fn mix_board(digest: u64, board: Board) -> u64 {
  var mixed = mix(mix(digest, board.chips()), board.drained)
  var pixels = List.filled(board.layout.width.round_up(8), u8(0))
  for y in 0..board.layout.height {
    for x in 0..board.layout.width { pixels[x] = u8(board.chips_at(x, y)) }
    for at in 0..pixels.size by 8 { mixed = mix(mixed, Int.wrap(pixels.load_le64(at))) }
  }

  mixed
}

fn heap() -> u64 {
  var board = Board.new(Layout.rectangle(1200, 1200))
  avalanche = board.drop(600, 600, 1 << 21)
  mix_board(mix_avalanche(0, avalanche), board)
}

fn animation() -> u64 {
  var board = Board.new(Layout.rectangle(1024, 1024)), digest: u64 = 0
  for _ in 0..256 {
    avalanche = board.drop(512, 512, 4096)
    digest = mix_board(mix_avalanche(digest, avalanche), board)
  }

  mix(digest, board.undo_count())
}

fn identity(layout: Layout) -> u64 {
  var board = Board.identity(layout)
  digest = mix_board(0, board)
  avalanche = board.add(board)
  mix(mix_board(mix_avalanche(digest, avalanche), board), Int(board.is_recurring()))
}

// A round yard with drains around it, and a walled pillar in its middle.
fn yard() -> Layout {
  Layout.new(768, 768, :drain, (x, y) => {
    distance = (2 * x - 767).pow(2) + (2 * y - 767).pow(2)
    if distance < 128 * 128 { :wall } else if distance > 768 * 768 { :drain } else { :floor }
  })
}

// A walled-in room, with three inner walls that have doors, and four drains.
fn room() -> Layout {
  Layout.new(128, 128, :wall, (x, y) => {
    if [(10, 12), (100, 30), (30, 110), (90, 90)].has((x, y)) { return :drain }
    if (x == 48 and y % 64 < 52) or (y == 64 and 20 <= x < 112) or (x == 80 and y > 96) {
      return :wall
    }

    :floor
  })
}

fn game(layout: Layout) -> u64 {
  var board = Board.new(layout), rng = random.new(2027), digest: u64 = 0, moves = 0
  board.set_undo_limit(100)
  board.drop_everywhere(2)
  while moves < 200_000 {
    (x, y) = (rng.below(layout.width), rng.below(layout.height))
    if layout.ground_at(x, y) != :floor { continue }
    digest = mix_avalanche(digest, board.drop(x, y))
    moves += 1
    if moves % 10 == 0 { _ = board.undo() }
  }

  mix_board(digest, board)
}

type Job = heap | animation | rectangle | yard | small | large | room

fn main() {
  for job in chosen_jobs(Job.all, job => job.name) {
    start = Clock.monotonic()
    digest = match job {
      :heap => heap()
      :animation => animation()
      :rectangle => identity(Layout.rectangle(1024, 768))
      :yard => identity(yard())
      :small => game(Layout.rectangle(256, 256))
      :large => game(Layout.rectangle(1024, 1024))
      :room => game(room())
    }

    Console.print("{job} {digest.hex(16)}")
    Log.line("{job} took {Clock.monotonic() - start}")
  }
}
