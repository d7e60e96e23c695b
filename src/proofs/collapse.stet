// Lemmas for the claims in collapse.stet.
part of collapse

proof fn distinct_corners_make_an_edge(outline: [Position]) {
  require outline.size >= 3, outline.all_distinct(position => position)
  claim not has_no_edge(outline)

  prove sides(outline)[0] == (outline[0], outline[1])
  prove not sides(outline).has((outline[1], outline[0]))
  prove has_edge(outline, outline[0], outline[1])
}
