type Kind = race | heat | last_heat

fn captions_for(rivals: Size, kind: Kind) -> Captions {
  rows: List<Row> = List.filled(rivals, ("row", gold))
  celebration: Text? = if kind == :last_heat { "celebration" } else { none }
  Captions {
    title: "title",
    headline: "headline",
    names: List.filled(rivals, "name"),
    results: rows,
    footnote: "footnote",
    heat: if kind == :race {
      none
    } else {
      HeatCaptions { title: "heat", standings: rows, celebration }
    },
  }
}

// A line is taken to reach its whole size above its baseline.
test "each line is clear of the one above, and inside the poster, before the win and after it" {
  legend = Legend(captions_for(each(2..=5), Kind.all[each(0..Kind.all.size)]))
  title = [legend.title].filter_map(it => it)
  for middle in [[legend.question][..], legend.answer[..]] {
    var clear_from = 0
    for line in title + middle + [legend.footnote] {
      expect line.depth - line.size >= clear_from
      clear_from = line.depth
    }

    expect clear_from < legend.height
  }
}
