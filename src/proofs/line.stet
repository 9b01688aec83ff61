// Why no box of a line starts later than it would at its natural length, apart from spare space.

part of line

proof fn lengths_follow_space(items: [Item], lengths: [Int], spans: [Span], space: Int, gap: Int) {
  spec room = space - gap * (items.size - 1)
  spec natural = items.sum(item => item.limits.natural())
  spec unused = max(room - lengths.sum(), 0)

  require lengths.size == spans.size == items.size and items.size > 0
  require every i, item in items {
    (room < natural or lengths[i] >= item.limits.natural())
      and (room > natural or lengths[i] <= item.limits.natural())
  }

  require if room > natural { lengths.sum() <= room } else { unused == 0 }
  require every i, span in spans {
    span.length == lengths[i] and span.start <= lengths[..i].sum() + i * gap + unused
  }

  claim follow_space(items, spans, space, gap)

  prove every i in 0..items.size {
    spans[i].start + natural_along(items[i..], gap) <= max(space, natural_along(items, gap))
  } by {
    prove natural_along(items, gap)
      == items[..i].sum(item => item.limits.natural()) + i * gap + natural_along(items[i..], gap)
    if room <= natural {
      prove lengths[..i].sum() <= items[..i].sum(item => item.limits.natural())
    }
  }
}
