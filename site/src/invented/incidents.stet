// The things that go wrong in an invented week.
import random { Rng }
import ../rules/clock
import ../rules/network { Link, System }

const incidents_a_week = 5

pub type Trouble =
  | slowed(link: Link, percent: Int)  // The link runs at this percentage of its usual speed.
  | stalled(System)                   // No copies are taken.
  | corrupted(System)                 // Copies are taken and sent, but each one fails.

// `length` is the shortest that it lasts, in minutes.
pub table Story | title: Str    | length: Int | trouble: Trouble {
  fiber_cut     | "Fiber cut"   | 70          | :slowed(:fiber, 0)
  storm         | "Storm"       | 200         | :slowed(:microwave, 6)
  certificate   | "VPN down"    | 100         | :slowed(:vpn, 0)
  research      | "Bulk export" | 220         | :slowed(:trunk, 15)
  full_disk     | "Full disk"   | 80          | :stalled(:orders)
  upgrade       | "Upgrade"     | 90          | :stalled(:index)
  checksums     | "Bad copies"  | 170         | :corrupted(:images)
  wrong_key     | "Wrong key"   | 110         | :corrupted(:blood)
}

pub table explain(story: Story) -> Str {
  :fiber_cut   => "Roadworks severed the metro fiber, and nothing crossed it until it was rerouted."
  :storm       => "Heavy rain slowed the microwave link to a crawl."
  :certificate => "The VPN's certificate expired, and nothing crossed it until that was renewed."
  :research    => "A research export crowded the copies off the imaging trunk."
  :full_disk   => "Medication orders had no room for snapshots, so no copies were taken."
  :upgrade     => "The patient index was upgraded, and took no copies in the meantime."
  :checksums   => "Each copy of the image archive failed its checksum, and was thrown away."
  :wrong_key   => "The blood bank's copies were encrypted with a key that the recovery site lacked."
}

// It lasts from `from` up to, but not including, `to`.
pub data Incident { key story: Story, from: Int, to: Int }

pub fn Incident.covers(self, minute: Int) -> Bool { @from <= minute < @to }

// Returns incidents in order, each on a day of its own, so that their labels have room.
pub fn invent(edit rng: Rng) -> List<Incident> {
  days = rng.sample(List.filled_by(7, day => day), incidents_a_week).sorted()
  var stories = Story.all.map(story => story), incidents = List<Incident>()
  rng.shuffle(edit stories)
  for position, day in days {
    story = stories[position]
    from = day * clock.day + rng.between(5 * clock.hour, 17 * clock.hour)
    incidents.push(Incident {
      story,
      from,
      to: from + rng.between(story.length, story.length * 3 / 2),
    })
  }

  incidents
}

test "each incident is within a day of its own, in order" (seed: u32) {
  var rng = random.new(seed)
  incidents = invent(edit rng)
  expect incidents.size == 5
  for position, incident in incidents {
    expect 0 <= incident.from < incident.to <= clock.week
    expect incident.from / clock.day == incident.to / clock.day
    if position > 0 {
      expect incidents[position - 1].to / clock.day < incident.from / clock.day
    }
  }
}
