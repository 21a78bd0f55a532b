// The plan that's being tried. It isn't a filter, and nothing in dashboard.stet can see it.
import ./address
import ./charts/sawtooth
import ./dashboard
import ./plans/plan { Plan, Repair }
import ./plans/trial
import ./rules/exposure { Track }
import ./rules/network { System }
import ./rules/report

pub var chosen = address.read_view().plan

// The system that the form for a repair was opened with, while it's open.
pub var started: System? = none

// Each of these is none while there's no plan.
pub live tried = trial.try_out(@chosen, dashboard.week)
pub live figures = @tried.map(it => report.report(it.tracks, dashboard.filter))
pub live outlines = @tried.map(it => it.tracks.map(outline_of))

fn outline_of(track: Track) -> Text { sawtooth.draw(track.readings, track.service.target).outline }

pub fn start_repair(system: System) { @started = system }

pub fn close_form() { @started = none }

pub fn add(repair: Repair) { @chosen.add(repair) }

pub fn remove(repair: Repair) { @chosen = @chosen.without(repair) }

pub fn remove_all() { @chosen = Plan() }
