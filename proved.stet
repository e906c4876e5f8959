// Claims that only hold of a callback that's known, since a host's own may do anything.
import ./halftoner { Job }
import ./setup { Nozzle }

// Apart from what its callback does, a banner of any length is printed in the memory that the job
// was made with, and no call hangs.
pub fn print_and_discard(edit job: Job, amounts: [u16], blocked: [Nozzle]) {
  claim never allocates
  claim terminates

  job.push(amounts, _ => {})
  _ = job.cost_of_change(blocked)
  job.change_blocked(blocked, _ => {})
  job.finish(_ => {})
}
