// The plan that's being tried. It isn't a filter, and nothing in dashboard.stet can see it.
import ./charts/sawtooth
import ./dashboard
import ./plans/plan { Plan, Repair }
import ./plans/trial
import ./rules/network { System }
import ./rules/report

pub var chosen = dashboard.opened.plan

// The system that the form for a repair was opened with, while it's open.
pub var started: System? = none

// These are worked out only when they're drawn, so they cost nothing until there's a plan.
pub live has_plan = not @chosen.is_empty()
pub live tracks = trial.tracks_with(dashboard.week, @chosen.repairs)

pub live outlines =
  @tracks.map(track => sawtooth.draw(track.readings, track.service.target).outline)

pub live figures = report.report(@tracks, dashboard.filter)
pub live parts = @chosen.repairs.map(repair => trial.part_of(@chosen, repair, dashboard.week))

pub fn start_repair(system: System) { @started = system }

pub fn close_form() { @started = none }

pub fn add(repair: Repair) { @chosen.add(repair) }

pub fn remove(repair: Repair) { @chosen = @chosen.without(repair) }

pub fn remove_all() { @chosen = Plan() }
