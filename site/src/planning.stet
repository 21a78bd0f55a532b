// The plan that's being tried. It isn't a filter, and nothing in dashboard.stet can see it.
import ./dashboard
import ./plans/plan { Plan, Repair }
import ./rules/network { System }

pub var chosen = dashboard.opened.plan

// The system that the form for a repair was opened with, while it's open.
pub var started: System? = none

pub fn start_repair(system: System) { @started = system }

pub fn close_form() { @started = none }

pub fn add(repair: Repair) { @chosen.add(repair) }

pub fn remove(repair: Repair) { @chosen = @chosen.without(repair) }

pub fn remove_all() { @chosen = Plan() }
