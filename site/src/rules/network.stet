// The invented hospital network: its links, the systems that are copied over them, and the services
// that rely on those systems. All times are in minutes.

pub table Link | label: Str {
  fiber        | "Metro fiber"
  microwave    | "Microwave"
  trunk        | "Imaging trunk"
  vpn          | "Internet VPN"
}

// A copy is taken once in each `interval`, and takes about `transit` to cross a healthy link.
pub table System | label: Str          | link: Link | interval: Int | transit: Int {
  records        | "Patient records"   | :fiber     | 10            | 3
  index          | "Patient index"     | :fiber     | 20            | 2
  orders         | "Medication orders" | :fiber     | 10            | 2
  triage         | "Triage board"      | :microwave | 20            | 3
  monitors       | "Bedside monitors"  | :microwave | 12            | 3
  schedule       | "Surgery schedule"  | :microwave | 30            | 5
  results        | "Lab results"       | :microwave | 20            | 5
  images         | "Image archive"     | :trunk     | 60            | 26
  reports        | "Radiology reports" | :trunk     | 30            | 5
  slides         | "Pathology slides"  | :trunk     | 30            | 12
  blood          | "Blood bank"        | :vpn       | 20            | 4
  cabinets       | "Drug cabinets"     | :vpn       | 30            | 6
  bookings       | "Appointments"      | :vpn       | 60            | 10
  invoices       | "Insurance claims"  | :vpn       | 150           | 40
}

// `target` is the most recent work that the service can afford to lose.
pub table Service | label: Str       | target: Int {
  intensive_care  | "Intensive care" | 20
  emergency       | "Emergency"      | 30
  surgery         | "Surgery"        | 45
  pharmacy        | "Pharmacy"       | 45
  laboratory      | "Laboratory"     | 60
  imaging         | "Imaging"        | 120
  billing         | "Billing"        | 240
}

// If two of a service's systems are equally stale, the one that's listed first takes the blame.
pub fn Service.systems(self) -> List<System> {
  claim result.size > 0
  claim every later, system in result {
    every earlier in 0..later { result[earlier] != system }
  }

  match self {
    :intensive_care => [:monitors, :records, :orders]
    :emergency => [:triage, :records, :index]
    :surgery => [:schedule, :blood, :records]
    :pharmacy => [:orders, :cabinets, :index]
    :laboratory => [:results, :slides, :blood, :index]
    :imaging => [:images, :reports, :index]
    :billing => [:invoices, :bookings, :index]
  }
}

pub fn Link.systems(self) -> List<System> { System.all.filter(system => system.link == self) }

expect System.all.all(system => Service.all.any(service => service.systems().has(system)))
