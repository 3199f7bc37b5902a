// Why a cell's totals are enough to tell whether its quality is absent.
part of score_sheet

spec fn gave_only_lowest(
  taster: Size,
  tastings: [Tasting],
  dish: Size,
  quality: Size,
  scale: Scale,
) -> Bool {
  every row in tastings {
    if row.taster == taster and row.score_for(dish, quality) is some(points) {
      points.units == 100 * scale.low
    }
  }
}

// No score is below the lowest, so none can make up for one that's above it.
proof fn total_is_least(
  taster: Size,
  tastings: [Tasting],
  dish: Size,
  quality: Size,
  scale: Scale,
) {
  require every row in tastings { scale.admits(row.score_for(dish, quality)) }

  spec least = 100 * scale.low * count_by(taster, tastings, dish, quality)
  spec total = total_by(taster, tastings, dish, quality)
  claim total >= least
  claim (total == least) == gave_only_lowest(taster, tastings, dish, quality, scale)

  if tastings.size > 0 {
    total_is_least(taster, tastings[..tastings.size - 1], dish, quality, scale)
  }
}

proof fn totals_show_absence(
  cell: Cell,
  tastings: [Tasting],
  dish: Size,
  quality: Size,
  scale: Scale,
) {
  require is_tally(cell, tastings, dish, quality)
  require every row in tastings { scale.admits(row.score_for(dish, quality)) }
  claim has_least_totals(cell, scale) == has_only_lowest(tastings, dish, quality, scale)

  prove every taster: Size {
    least = 100 * scale.low * count_by(taster, tastings, dish, quality)
    (total_by(taster, tastings, dish, quality) == least)
      == gave_only_lowest(taster, tastings, dish, quality, scale)
  } by {
    total_is_least(taster, tastings, dish, quality, scale)
  }
}
