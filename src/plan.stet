// Works out all that a night is to write, before any of it is written.
import ./batch { File }
import ./changes { Action, Change }
import ./export { Export }
import ./problems
import ./reconcile
import ./reports
import ./roster { Key, Roster }
import ./waiting

// `changes` lead from the accepted set to `roster`.
pub data Plan { roster: Roster, changes: List<Change>, reports: List<File>, problem_count: Size }

// Plans the whole night, as if nothing had to wait.
pub fn Plan.new(accepted: Roster, export: Export, left_out: Set<Key>) -> Plan {
  proved require reconcile.can_leave_out(export, left_out)

  next = reconcile.next_roster(accepted, export, left_out)
  whole = changes.between(accepted, next)
  found = problems.find(accepted, export, next, left_out)
  lists = reports.problem_lists(export.school_ids(), found)
  Plan { roster: next, changes: whole, reports: lists, problem_count: found.size }
}

// What was planned before `schools` were made to wait.
pub type SetAside { schools: Set<Text>, next: Roster, whole: List<Change> }

// Drops the changes that wait for `schools`. Returns none if there are no such schools.
pub fn Plan.set_aside(edit self, accepted: Roster, take schools: Set<Text>) -> SetAside? {
  if schools.is_empty() { return none }

  ahead = waiting.go_ahead(accepted, @roster, schools)
  made = changes.between(accepted, ahead)
  SetAside { schools, next: replace(edit @roster, ahead), whole: replace(edit @changes, made) }
}

// Adds the waiting lists to the reports, and returns the action of each change that waits.
pub fn Plan.list_waiting(edit self, accepted: Roster, take aside: SetAside?) -> List<Action> {
  some(SetAside { schools, next, whole }) = aside else return []
  waits = waiting.explain(accepted, next, schools, @roster, whole)
  @reports += reports.waiting_lists(accepted, next, waits)
  waits.map(wait => wait.change.action)
}
