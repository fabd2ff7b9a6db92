// Judges a proposed list.
import ./places { Limits, Quota, Sheet }
import ./standing { Standing }

pub type Breach =
  | named_twice(player: Text)
  | not_at_club(player: Text)
  | too_many(quota: Quota, named: Int, allowed: Int)

pub data Verdict {
  sheet: Sheet,
  exempt: List<Text>,
  without_place: List<Text>,  // Dropping these players would bring the list within its limits.
  breaches: List<Breach>,
}

pub fn Verdict.is_passed(self) -> Bool { @breaches.is_empty() }

// Places are given in the order of the list, so those who are named last are the first to miss out.
pub fn judge(limits: Limits, list: [Standing]) -> Verdict {
  claim result.sheet.limits == limits
  claim every seat in result.sheet.seats {
    any named in list { named.player == seat.player and named.label == seat.label }
  }

  claim result.is_passed() == keeps_the_rules(limits, list)
  claim if result.is_passed() {
    every named in list { named.is_exempt or result.sheet.has(named.player) }
  }

  (present, name_breaches) = roll_call(list)
  seniors = present.filter(named => not named.is_exempt)
  sheet = fill_places(limits, seniors)
  Verdict {
    sheet,
    exempt: present.filter(named => named.is_exempt).map(named => named.player),
    without_place: seniors.filter(named => not sheet.has(named.player)).map(named => named.player),
    breaches: name_breaches + broken_quotas(limits, seniors),
  }
}

// Returns the named players who are at the club, once each, and a breach for the other names.
fn roll_call(list: [Standing]) -> (List<Standing>, List<Breach>) {
  claim result.0.all_distinct(named => named.player)
  claim every named in result.0 { list.has(named) }
  claim result.1.is_empty() == are_all_present_once(list)
  claim if result.1.is_empty() { result.0 == list }

  var present = List<Standing>(), breaches = List<Breach>()
  for at, named in list {
    if list[..at].any(earlier => earlier.player == named.player) {
      breaches.push_unique(:named_twice(named.player))
    } else if named.presence is not :at_club {
      breaches.push(:not_at_club(named.player))
    } else {
      present.push(named)
    }
  }

  (present, breaches)
}

fn fill_places(limits: Limits, seniors: [Standing]) -> Sheet {
  proved require seniors.all_distinct(named => named.player)
  claim result.limits == limits
  claim every seat in result.seats {
    any named in seniors { named.player == seat.player and named.label == seat.label }
  }

  claim if keeps_quotas(limits, seniors) { holds_exactly(result, seniors) }

  var sheet = Sheet.new(limits)
  for at, named in seniors {
    invariant every seat in sheet.seats {
      any each in seniors[..at] { each.player == seat.player and each.label == seat.label }
    }

    invariant if keeps_quotas(limits, seniors[..at]) { holds_exactly(sheet, seniors[..at]) }

    sheet.offer(named.player, named.label)
  }

  sheet
}

fn broken_quotas(limits: Limits, seniors: [Standing]) -> List<Breach> {
  claim result.is_empty() == keeps_quotas(limits, seniors)

  var breaches = List<Breach>()
  for quota in Quota.all {
    named = seniors.count(each => places.counts(quota, each.label))
    allowed = limits.most(quota)
    if has_quota(limits, quota) and named > allowed {
      breaches.push(:too_many(quota, named, allowed))
    }
  }

  breaches
}

// A quota that no places are reserved for would only repeat the breach of another.
fn has_quota(limits: Limits, quota: Quota) -> Bool {
  match quota {
    :everyone => true
    :not_club_trained => limits.size_of(:club) > 0
    :not_local => limits.size_of(:local) > 0
  }
}

spec fn keeps_the_rules(limits: Limits, list: [Standing]) -> Bool {
  are_all_present_once(list) and keeps_quotas(limits, list.filter(named => not named.is_exempt))
}

spec fn are_all_present_once(list: [Standing]) -> Bool {
  list.all_distinct(named => named.player) and list.all(named => named.presence is :at_club)
}

spec fn keeps_quotas(limits: Limits, seniors: [Standing]) -> Bool {
  seniors.size <= limits.places
    and seniors.count(named => named.label is not :club_trained)
      <= limits.places - limits.reserved_for_club_trained
    and seniors.count(named => named.label is :not_local) <= limits.places - limits.reserved
}

spec fn holds_exactly(sheet: Sheet, seniors: [Standing]) -> Bool {
  seniors.all(named => sheet.has(named.player)) and every quota: Quota {
    sheet.toward(quota) == seniors.count(named => places.counts(quota, named.label))
  }
}
