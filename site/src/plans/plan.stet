// A plan of repairs, and the ways in which it can change.
import ../rules/network { Link, System }

pub const most_repairs = 8
pub const shortest_interval = 5
pub const longest_interval = 240

pub type Interval = Int where shortest_interval <= it <= longest_interval

// Sends an extra copy of the system over the link, once in each `interval`.
pub data Repair { system: System, link: Link, interval: Interval }

pub fn Repair.replaces(self, other: Repair) -> Bool {
  claim result == (@system == other.system and @link == other.link)

  (@system, @link) == (other.system, other.link)
}

pub type Refusal = bad_interval | plan_is_full

pub fn read_interval(digits: Str) -> Interval {
  Interval.of(digits.parse_digits(10) else fail Refusal.bad_interval) else fail Refusal.bad_interval
}

// The claims here and in `add` say 8, and not most_repairs, so that one slip can't change both the
// code and what it's checked against.
pub type Plan { pub readonly repairs: List<Repair> }
  claim @repairs.size <= 8
  claim every later, repair in @repairs {
    every earlier in 0..later { not repair.replaces(@repairs[earlier]) }
  }

pub fn Plan.new() -> Plan { Plan { repairs: [] } }

pub fn Plan.is_empty(self) -> Bool { @repairs.is_empty() }

// A repair that replaces another takes its place in the list, so it needs no room.
pub fn Plan.add(edit self, repair: Repair) {
  spec before = old @repairs
  spec is_new = every other in before { not repair.replaces(other) }
  claim fails == (is_new and before.size == 8)
  claim if fails { identical(self, old self) }
  claim if succeeds and is_new { @repairs == before + [repair] }
  claim if not is_new {
    @repairs == before.map(other => if repair.replaces(other) { repair } else { other })
  }

  if @repairs.find_where(other => repair.replaces(other)) is some(position) {
    @repairs[position] = repair
  } else if @repairs.size < most_repairs {
    @repairs.push(repair)
  } else {
    fail Refusal.plan_is_full
  }
}

pub fn Plan.without(self, repair: Repair) -> Plan {
  claim result.repairs == @repairs.filter(other => other != repair)

  Plan { repairs: @repairs.filter(other => other != repair) }
}
