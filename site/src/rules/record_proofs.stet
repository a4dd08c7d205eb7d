part of record

spec fn any_says(notices: [Notice], told: Notice, hour: Int) -> Bool {
  any notice in notices { says(notice, told, hour) }
}

// Two pictures that say the same of an hour give it the same level.
proof fn levels_match(a: [Notice], b: [Notice], place: Place, hour: Int) {
  require every told: Notice { any_says(a, told, hour) == any_says(b, told, hour) }
  claim level_at(lane(a, place), hour) == level_at(lane(b, place), hour)

  level_is_reached(a, b, place, hour)
  level_is_reached(b, a, place, hour)
}

proof fn level_is_reached(a: [Notice], b: [Notice], place: Place, hour: Int) {
  require every told: Notice {
    if any_says(a, told, hour) { any_says(b, told, hour) }
  }

  claim not level_at(lane(a, place), hour).is_above(level_at(lane(b, place), hour))

  level = level_at(lane(a, place), hour)
  terms = lane(a, place).first_where(it => it.covers(hour) and it.level == level) else return
  told = notice_in(place, terms)
  if b.first_where(notice => says(notice, told, hour)) is some(notice) {
    prove lane(b, place).has(notice.terms)
  }
}

spec fn entries_say(entries: [Entry], told: Notice, hour: Int) -> Bool {
  any entry in entries { says(entry.notice, told, hour) }
}

// Bulletins change no hour before the first of them.
proof fn later_bulletins_spare(bulletins: [Bulletin], count: Int, told: Notice, hour: Int) {
  require 0 <= count <= bulletins.size
  require every at in count..bulletins.size { hour < bulletins[at].hour }
  claim entries_say(entries_given(bulletins), told, hour)
    == entries_say(entries_given(bulletins[..count]), told, hour)

  if count == bulletins.size { return }
  earlier = bulletins[..bulletins.size - 1]
  later_bulletins_spare(earlier, count, told, hour)
  prove entries_say(entries_given(bulletins), told, hour)
    == entries_say(entries_given(earlier), told, hour)
}
