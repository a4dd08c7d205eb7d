part of record

spec fn any_says(notices: [Notice], told: Notice, hour: Int) -> Bool {
  any notice in notices { says(notice, told, hour) }
}

// Two pictures that say the same of an hour give it the same level.
proof fn levels_match(a: [Notice], b: [Notice], hazard: Hazard, district: District, hour: Int) {
  require every told: Notice { any_says(a, told, hour) == any_says(b, told, hour) }
  claim level_at(lane(a, hazard, district), hour) == level_at(lane(b, hazard, district), hour)

  level_is_reached(a, b, hazard, district, hour)
  level_is_reached(b, a, hazard, district, hour)
}

proof fn level_is_reached(a: [Notice], b: [Notice], hazard: Hazard, district: District, hour: Int) {
  require every told: Notice {
    if any_says(a, told, hour) { any_says(b, told, hour) }
  }

  claim not level_at(lane(a, hazard, district), hour)
    .is_above(level_at(lane(b, hazard, district), hour))

  level = level_at(lane(a, hazard, district), hour)
  terms =
    lane(a, hazard, district).first_where(it => it.covers(hour) and it.level == level) else return
  told = Notice { hazard, district, terms }
  if b.first_where(notice => says(notice, told, hour)) is some(notice) {
    prove lane(b, hazard, district).has(notice.terms)
  }
}

spec fn entries_say(entries: [Entry], told: Notice, hour: Int) -> Bool {
  any entry in entries { says(entry.notice, told, hour) }
}

// Bulletins change no hour before the first of them.
proof fn later_bulletins_spare(bulletins: [Bulletin], count: Int, told: Notice, hour: Int) {
  require 0 <= count <= bulletins.size
  require every at in count..bulletins.size { hour < bulletins[at].hour }
  claim entries_say(entries_given(bulletins), told, hour)
    == entries_say(entries_given(bulletins[..count]), told, hour)

  if count == bulletins.size { return }
  earlier = bulletins[..bulletins.size - 1]
  later_bulletins_spare(earlier, count, told, hour)
  prove entries_say(entries_given(bulletins), told, hour)
    == entries_say(entries_given(earlier), told, hour)
}
