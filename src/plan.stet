// What the organizers have decided. Only this is saved, and all else is worked out from it.
import server/saved_state
import server/store
import ./schedule { Margins, Paces, Schedule, TimeOfDay }

pub type Plan { pub readonly revision: Int = 0, pub readonly schedule: Schedule = Schedule {} }

pub Plan is store.Tables

pub const database = saved_state.Database<Plan>.new()

pub Plan is saved_state.Stored {
  fn rules(before: Plan, after: Plan, edit tx: saved_state.Tx) {
    tx.guard_rule("each change is the next revision", after.revision - 1 == before.revision)
  }
}

pub type Change = set_start(TimeOfDay) | set_paces(Paces) | set_margins(Margins)

// Returns the new revision.
pub fn Plan.apply(edit self, change: Change) -> Int {
  match change {
    :set_start(start) => @schedule.start = start
    :set_paces(paces) => @schedule.paces = paces
    :set_margins(margins) => @schedule.margins = margins
  }

  @revision += 1
  @revision
}
