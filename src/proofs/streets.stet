// Why a line is as large as the search takes it to be.
part of streets

proof fn line_has_its_size(town: Town, directions: [Direction], count: Int) {
  require count > 0, count == stretch_size(town, directions), are_on_map(town, directions)

  spec stretch = directions[..count]
  claim line_for(town, stretch).size == size_of(town, :by_street, stretch)

  prove every i in 1..count { joins(town, stretch[i - 1], stretch[i]) } by {
    prove joins(town, directions[i - 1], directions[i])
  }

  pieces_add_up(town, stretch)
}

proof fn pieces_add_up(town: Town, stretch: [Direction]) {
  require stretch.size > 0
  require every i in 1..stretch.size { joins(town, stretch[i - 1], stretch[i]) }
  decreases stretch.size
  claim size_of(town, :by_street, stretch)
    == frame_size(town, stretch[0])
      + id_size(town, stretch[stretch.size - 1].to)
      + piece_size(town, stretch[0])
      + later_pieces(town, stretch[1..]).size

  if stretch.size > 1 {
    pieces_add_up(town, stretch[1..])
    prove joins(town, stretch[0], stretch[1])
    prove piece_for(town, stretch[1]).size == piece_size(town, stretch[1])
    prove stretch[1..][1..] == stretch[2..]
    prove size_of(town, :by_street, stretch)
      == line_size(town, stretch[0])
        - overlap(town, stretch[1])
        + size_of(town, :by_street, stretch[1..])
    prove later_pieces(town, stretch[1..])
      == [','] + piece_for(town, stretch[1]) + later_pieces(town, stretch[2..])
  }
}
