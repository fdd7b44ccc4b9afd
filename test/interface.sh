#!/bin/sh
# Lists every name that a caller can use, so that none of the engine's becomes public by accident.
# A method that the engine adds to one of these types has to be `internal`.
set -e
work=$(mktemp -d)
trap 'rm -rf "$work"' EXIT

tr ' ' '\n' <<END | sort > "$work/expected"
Avalanche Bounds Drop Edge Ground LayoutProblem MoveProblem
Layout Layout.rectangle Layout.new Layout.parse Layout.has_cell Layout.ground_at
Board Board.new Board.identity
Board.is_recurring Board.chips Board.chips_at Board.drawing Board.has_same_pattern
Board.drop Board.drop_all Board.drop_everywhere Board.add Board.set_ground
Board.undo Board.undo_count Board.set_undo_limit
Board.watch_drop Board.watch_drop_all Board.watch_drop_everywhere Board.watch_add
Board.advance Board.drop_more Board.finish Board.cancel Board.watched
Watch Watch.chips Watch.chips_at Watch.topplings_at FinishedMove FinishedMove.topplings_at
END

stet doc sandpile.stet --quiet \
  | sed -En 's/^pub (inline |simd )?(type|data|const|fn) ([A-Za-z0-9_.]+).*/\3/p' \
  | sort -u > "$work/found"
diff "$work/expected" "$work/found"
