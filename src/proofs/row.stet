// Why a row's children give way only as its lines do.

part of row

proof fn bands_follow_room(items: [Item], bands: [Span], room: Int, line_gap: Size) {
  spec natural = line.natural_along(items, line_gap)

  require line.follow_space(items, bands, room, line_gap)

  claim bands.size == items.size and every i, item in items {
    (room < natural or bands[i].length >= item.limits.natural())
      and (room > natural or bands[i].length <= item.limits.natural())
      and bands[i].start + item.limits.natural() <= max(room, natural)
  }
}

proof fn line_follows_room(
  children: [Child],
  run: Run,
  before: [Span],
  after: [Span],
  band: Span,
  thickness: Int,
  room: Int,
  natural: Int,
) {
  require before.size == run.start
    and after.size == run.end
    and run.start <= run.end <= children.size
  require after[..run.start] == before and follow_room(children[..run.start], before, room, natural)
  require follow_room(
    children[run.start..run.end],
    after[run.start..],
    band.edge(),
    band.start + thickness,
  )
  require (room < natural or band.length >= thickness) and band.edge() <= room
  require band.start + thickness <= max(room, natural)
  claim follow_room(children[..run.end], after, room, natural)
}
