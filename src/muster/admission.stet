// Whether someone who has been seen at a station is accounted for there.
//
// A station turns someone away when it takes their place or refuses them one. They may then have
// left it, so old news can't account for them there until they've been accounted for again.
part of muster

// What has just been heard of someone.
type News = check_in | flight | confirmation

// Accounts for someone where they were last seen, if that's their place or it has one to spare, and
// there's reason to think that they're there. If it has no place for them, they're turned away.
fn Muster.admit_or_refuse(edit self, badge: Str, news: News) {
  claim @differs_only_in(old self, badge) and @known(badge).has_same_news((old self).known(badge))
  claim @known(badge).role == (old self).known(badge).role
  claim every other: Text {
    other == badge or identical(@people.get(other), (old @people).get(other))
  }

  // If they seem to be there, or the station is closed, they're either taken in or turned away.
  spec was = (old self).known(badge)
  claim if was.is_aboard and was.role is :mustering and not was.has_clash {
    if was.last_seen is some(last) and (was.seems_present or @closed.has(last.station)) {
      @known(badge).place == last.station or @known(badge).turned_away_from.has(last.station)
    }
  }

  // Old news changes nothing. Other news of someone who seems to be there is enough, if there's
  // room.
  claim if was.last_seen is some(last) {
    if (old self).is_old_news(news, was, last.station, last.at) {
      identical(self, old self)
    } else if was.is_aboard and was.role is :mustering and not was.has_clash and was.seems_present {
      @known(badge).is_at_place
        == (was.place == last.station
          or at_or_bound_for(@people, last.station) <= @stations[last.station].capacity)
    }
  }

  each = @people[badge]
  seen = each.last_seen else return
  if not each.is_aboard or each.role is not :mustering or each.has_clash { return }
  if @is_old_news(news, each, seen.station, seen.at) { return }
  if each.place != seen.station and not @has_room_for(each, seen.station) {
    @people[badge].turn_away(seen.station)
  } else if each.seems_present {
    @people[badge].admit()
  }
}

// Whether the news is too old to account for them at the station, where they were seen at that
// time.
fn Muster.is_old_news(self, news: News, each: Person, station: Size, at: Moment) -> Bool {
  if @ignores_turning_away or not each.turned_away_from.has(station) { return false }
  match news {
    :check_in => @places_changed_at.get(station) is some(changed) and at < changed
    :flight => true  // It says nothing of where on the platform they are.
    :confirmation => false
  }
}

// Whether a check-in leaves them in the head count. Old news doesn't put them back in it, and nor
// does it take them out.
fn Muster.seems_present_after(self, each: Person, station: Size, at: Moment) -> Bool {
  if not @has_been_open_since(station, at) { return false }
  if @is_old_news(:check_in, each, station, at) { each.seems_present } else { true }
}

fn Muster.has_been_open_since(self, station: Size, at: Moment) -> Bool {
  not @closed.has(station) and not (@reopened_at.get(station) is some(reopened) and at < reopened)
}
