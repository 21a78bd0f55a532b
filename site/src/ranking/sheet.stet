// The figures for the ranking's file, which also splits each line's minutes by service.
import ../rules/blame { Miss }
import ../rules/network { Service, System }
import ../rules/report { Report }
import ./standings { Minutes, Standing, Standings }

// `by_service` has what happened to every service, in the lanes' order. It's 0 for one that the
// filter leaves out.
pub data Line<T> { figures: T, by_service: List<Int> }

pub data Sheet { rows: List<Line<Standing>>, out_of_view: Line<Minutes>?, total: Line<Minutes> }

// Both reports are for a filter that hides `hidden`.
pub fn split(happened: Report, planned: Report?, hidden: [System]) -> Sheet {
  Standings { rows, out_of_view, total } = standings.compare(happened, planned)
  misses = happened.misses
  Sheet {
    rows: rows.map(row => line(row, misses.filter(it => it.system == row.system))),
    out_of_view: out_of_view.map(
      minutes => line(minutes, misses.filter(it => hidden.has(it.system)))
    ),
    total: line(total, misses),
  }
}

fn line<T>(take figures: T, misses: [Miss]) -> Line<T> {
  Line { figures, by_service: by_service(misses) }
}

pub fn by_service(misses: [Miss]) -> List<Int> {
  Service.all.map(service => misses.count(it => it.service == service))
}
