// The plan, and all that follows from it.
import ../rules/examples { Example }
import ../rules/layout { Layout }
import ../rules/report
import ../rules/supplies { Supplies }
import ../rules/sweep

pub var plan = Example.three_towers.plan(Supplies {})

pub live supplies = @plan.supplies
pub live laid = Layout(@plan)
pub live design = @laid.design
pub live run = @design.network()
pub live beats = @run.beats()
pub live sweeps = sweep.sweeps(@run)
pub live lines = report.lines(@plan, @design)
pub live towers = report.towers(@plan, @beats)
