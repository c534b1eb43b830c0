// Sorting one agent's customers into the days that are replayed.
import time
import ./ledger { CustomerVisit }
import ./replay { Day }

// An agent's past days, earliest first, and the date of each.
pub data Past { days: List<Day>, dates: List<time.Date> }

pub fn past_of(visits: [CustomerVisit]) -> Past {
  days = by_day(visits)
  Past {
    days: days.map(day => day.map(visit => visit.request)),
    dates: days.map(day => day[0].date),
  }
}

// How many different dates the agents have between them.
pub fn count_dates(pasts: [Past]) -> Size {
  var dates = Set<time.Date>()
  for past in pasts { dates.extend(past.dates) }
  dates.size
}

fn by_day(visits: [CustomerVisit]) -> List<List<CustomerVisit>> {
  spec all = result.flat_map(day => day)

  // Each visit lands once. Those with the same time, or with no times, keep the sheet's order.
  claim is_permutation(all, visits)
  claim keeps_ties(all, visits, (a, b) => comes_before(a, b))

  // A day holds one date, in order of time, and no date is split between two days.
  claim every day in result {
    day.size > 0 and every visit in day { visit.date == day[0].date }
  }

  claim every day in result {
    every i in 1..day.size { day[i - 1].time <= day[i].time }
  }

  claim every i in 1..result.size { result[i - 1][0].date < result[i][0].date }

  in_order = visits.sorted_by(visit => (visit.date, visit.time))
  proof days_are_in_order(in_order)
  days = in_order.chunks_by(visit => visit.date).map(day => copy day)
  prove identical(days, in_order.chunks_by(visit => visit.date))
  prove identical(days.flat_map(day => day), in_order)
  days
}

spec fn comes_before(a: CustomerVisit, b: CustomerVisit) -> Bool {
  a.date < b.date or (a.date == b.date and a.time < b.time)
}

// Cutting sorted visits where the date changes leaves them in order, within days and between them.
proof fn days_are_in_order(visits: [CustomerVisit]) {
  require visits.sorted((a, b) => comes_before(a, b))
  decreases visits.size

  spec days = visits.chunks_by(visit => visit.date)
  claim every day in days {
    every i in 1..day.size { day[i - 1].time <= day[i].time }
  }

  claim every i in 1..days.size { days[i - 1][0].date < days[i][0].date }
  claim every day in days {
    every visit in day { visit.date == day[0].date }
  }

  claim if visits.size > 0 { days[0][0] == visits[0] }

  if visits.size > 0 {
    end = days[0].size
    prove identical(days[0], visits[..end])
    prove identical(days[1..], visits[end..].chunks_by(visit => visit.date))
    prove every i in 0..end { visits[i].date == visits[0].date }

    // The next day starts on a different date, which in a sorted list is a later one.
    prove if end < visits.size { visits[0].date < visits[end].date }
    days_are_in_order(visits[end..])
  }
}
