// Why a line is as large as the search takes it to be.
part of street_lines

proof fn line_has_its_size(town: Town, directions: [Direction], count: Int) {
  require count > 0, count == stretch_size(town, directions), are_on_map(town, directions)

  spec stretch = directions[..count]
  claim line_for(town, stretch).size == size_of(town, :by_street, stretch)

  pieces_add_up(town, stretch)
}

proof fn pieces_add_up(town: Town, stretch: [Direction]) {
  require stretch.size > 0
  require every i in 1..stretch.size { joins(town, stretch[i - 1], stretch[i]) }
  decreases stretch.size
  claim size_of(town, :by_street, stretch)
    == frame_size(town, stretch[0])
      + id_size(town, stretch[stretch.size - 1].to)
      + piece_size(town, stretch[0])
      + later_pieces(town, stretch[1..]).size

  if stretch.size > 1 {
    pieces_add_up(town, stretch[1..])
    prove later_pieces(town, stretch[1..])
      == [','] + piece_for(town, stretch[1]) + later_pieces(town, stretch[2..])
  }
}
