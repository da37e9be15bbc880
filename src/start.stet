// Starts a run. Opening a pipe lets its waiting writer in, so whatever can be checked comes before
// that, and a start that fails afterward still keeps what was sent.
import ./options { Options }
import ./pipes { Pipes }
import ./race { Race }
import ./session { Session }

// Returns a run that has begun, and its pipes. `names` has a checkpoint for each path.
pub fn begin_run(folder: Path, paths: [Path], names: [Text], options: Options) -> (Session, Pipes) {
  claim if succeeds { result.0.is_in_step() }

  // The race is locked first, so that a second merger never touches the pipes.
  (race, ledger) = Race.open(folder)
  found = pipes.find_all(paths)
  var inputs = Pipes.new()
  {
    inputs.open(found)
    race.check_can_commit()  // The pipes may have taken the last file descriptor.
  } catch e {
    inputs.abandon()
    session.salvage(race, ledger, names, options, edit inputs)
    fail e
  }

  (Session.begin(race, ledger, names, options), inputs)
}
