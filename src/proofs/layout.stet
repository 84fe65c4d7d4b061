// Why moves can be made a part of the layout at a time.
part of layout

// An extent's place depends only on the moves in its own part.
proof fn own_part_is_enough(before: [Place], moves: [Move], part_bits: PartBits, extent: Int) {
  own = in_part(moves, part_bits, part_of(extent, part_bits))
  claim after_moves(before, moves).get(extent) == after_moves(before, own).get(extent)

  if moves.last() is some(move) {
    earlier = moves[..moves.size - 1]
    own_part_is_enough(before, earlier, part_bits, extent)
  }
}

proof fn in_part_of_one_more(moves: [Move], move: Move, part_bits: PartBits) {
  claim every part: Int {
    in_part(moves + [move], part_bits, part)
      == if part == part_of(move.extent, part_bits) {
        in_part(moves, part_bits, part) + [move]
      } else {
        in_part(moves, part_bits, part)
      }
  }
}

proof fn row_of_part(
  row: Row,
  number: Int,
  before: [Place],
  moves: [Move],
  part_bits: PartBits,
  part: Int,
) {
  part_rows = (1 << part_bits) / lanes

  require 0 <= part, part * part_rows <= number < part * part_rows + part_rows
  require row.shows(after_moves(before, in_part(moves, part_bits, part)), number)

  claim row.shows(after_moves(before, moves), number)

  prove every lane in 0..lanes {
    row.shows_at(lane, after_moves(before, moves).get(number * lanes + lane))
  } by {
    prove part_of(number * lanes + lane, part_bits) == part
    own_part_is_enough(before, moves, part_bits, number * lanes + lane)
  }
}

proof fn parts_are_enough(before: [Place], moves: [Move], part_bits: PartBits, parts: Size) {
  require every move in moves { part_of(move.extent, part_bits) < parts }
  require every part in 0..parts { finds_each_extent(before, in_part(moves, part_bits, part)) }
  claim finds_each_extent(before, moves)

  if moves.last() is some(move) {
    earlier = moves[..moves.size - 1]
    prove moves == earlier + [move]
    in_part_of_one_more(earlier, move, part_bits)
    own = part_of(move.extent, part_bits)
    places.one_more(before, in_part(earlier, part_bits, own), move)
    parts_are_enough(before, earlier, part_bits, parts)
    own_part_is_enough(before, earlier, part_bits, move.extent)
  }
}
