// The ranking that the page and its file both show: what happened, beside what would have with the
// plan. With no plan, each figure for it is none.
import ../rules/network { System }
import ../rules/report { Report }

// Minutes over target.
pub data Minutes { happened: Int, with_plan: Int? }

pub data Standing { system: System, minutes: Minutes, alone: Int }

// `out_of_view` is none if the systems that are out of view have no minutes, with or without the
// plan. The total counts theirs too, so that hiding a system makes no service look safer.
pub data Standings { rows: List<Standing>, out_of_view: Minutes?, total: Minutes }

// Both reports are for the same filter.
pub fn compare(happened: Report, planned: Report?) -> Standings {
  out_of_view = Minutes { happened: happened.out_of_view, with_plan: planned?.out_of_view }
  Standings {
    rows: responsible(happened, planned).map(system => standing(system, happened, planned)),
    out_of_view: if out_of_view.is_zero() { none } else { out_of_view },
    total: Minutes { happened: happened.misses.size, with_plan: planned?.misses.size },
  }
}

fn Minutes.is_zero(self) -> Bool { @happened == 0 and @with_plan is none | some(0) }

// A system that's responsible only with the plan comes last.
pub fn responsible(happened: Report, planned: Report?) -> List<System> {
  claim every system: System {
    result.count(it => it == system)
      == if planned is some(found) and not happened.ranking.any(it => it.system == system) {
        found.ranking.count(it => it.system == system)
      } else {
        happened.ranking.count(it => it.system == system)
      }
  }

  ranked = happened.ranking
  with_plan = planned else return ranked.map(it => it.system)
  newly_blamed = with_plan.ranking.filter(it => not ranked.any(other => other.system == it.system))
  (ranked + newly_blamed).map(it => it.system)
}

fn standing(system: System, happened: Report, planned: Report?) -> Standing {
  minutes = Minutes {
    happened: happened.minutes_of(system),
    with_plan: planned?.minutes_of(system),
  }

  Standing { system, minutes, alone: happened.alone(system) }
}
