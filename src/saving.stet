// Saves a survey in the store, and decides what a district is told if that fails.
import error
import tasks
import server/rules
import ./damage
import ./rejection { Rejection }
import ./revising
import ./state { database }
import ./surveys { Survey }

// Returns the reply, which is OK only once the survey is on disk. The change is isolated so that
// the connection outlives it if memory runs out.
pub fn save(survey: Survey) -> Text {
  tasks.isolated(() => {
    database.change(rules.no_caller(), (state, _) => revising.submit(edit state, survey))
  }) catch e {
    reason = match e {
      Rejection(refusal) => return refusal.reply()
      error.Error(failure) => reason_for_error(failure)
      tasks.StopReport(stop) => reason_for_stop(stop)
    }

    Log.line("can't save the survey from {survey.district}: {e}")
    return reason.reply()
  }

  "OK {survey.revision}\n"
}

fn reason_for_error(failure: error.Error) -> Rejection {
  if not failure.had_no_effect() { return :unconfirmed }
  if failure.cause is :damaged { return :damaged }

  // In time, a damaged file that can't be merged stops saves, and the error doesn't say why.
  if failure.cause is :down and damage.is_found() { :damaged } else { :try_later }
}

fn reason_for_stop(stop: tasks.StopReport) -> Rejection {
  if stop.had_side_effect { return :unconfirmed }
  if stop.code == tasks.damaged_row_code { :damaged } else { :try_later }
}
