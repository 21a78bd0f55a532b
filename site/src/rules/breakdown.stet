// Missed minutes by link and by hour of the day. Hiding a system never shortens a bar.
import ./blame { Miss }
import ./clock { Hour }
import ./network { Link, System }

// `in_view` has a count for each link.
pub data Bar { in_view: List<Int>, out_of_view: Int }

pub fn Bar.total(self) -> Int { @in_view.sum() + @out_of_view }

pub fn for_link(link: Link, misses: [Miss], hidden: [System]) -> Bar {
  claim result.total() == misses.count(miss => miss.system.link == link)
  claim result.out_of_view
    == misses.count(miss => miss.system.link == link and hidden.has(miss.system))

  bar(misses.filter(miss => miss.system.link == link), hidden)
}

pub fn for_hour(hour: Hour, misses: [Miss], hidden: [System]) -> Bar {
  claim result.total() == misses.count(miss => clock.hour_of(miss.minute) == hour)
  claim result.out_of_view
    == misses.count(miss => clock.hour_of(miss.minute) == hour and hidden.has(miss.system))

  bar(misses.filter(miss => clock.hour_of(miss.minute) == hour), hidden)
}

fn bar(misses: [Miss], hidden: [System]) -> Bar {
  claim result.total() == misses.size
  claim result.out_of_view == misses.count(miss => hidden.has(miss.system))
  claim every link: Link {
    result.in_view.get(Int(link))
      == misses.count(miss => miss.system.link == link and not hidden.has(miss.system))
  }

  var in_view = List.filled(Link.all.size, 0), out_of_view = 0
  for done, miss in misses {
    invariant in_view.sum() + out_of_view == done

    if hidden.has(miss.system) { out_of_view += 1 } else { in_view[Int(miss.system.link)] += 1 }
  }

  Bar { in_view, out_of_view }
}
