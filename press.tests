// A job and its banner, on a simulated printer whose nozzles can block and come back, for the
// tests.
import ./drops { solid }
import ./halftoner { Job }
import ./paper { Paper }
import ./setup { Nozzle, Settings }

pub data Press {
  settings: Settings,
  blocked: List<Nozzle>,
  job: Job,
  // The whole banner, of which the first `pushed` amounts have gone to the job.
  amounts: List<u16>,
  pushed: Size = 0,
  paper: Paper = Paper {},
}

pub fn Press.new(settings: Settings, take amounts: List<u16>) -> Press {
  Press { settings, blocked: settings.blocked, job: Job.new(settings), amounts }
}

// A press whose banner is ten solid rows, of which this many have been pushed.
pub fn after_rows(rows: Size, settings: Settings) -> Press {
  var press = Press(settings, List.filled(10 * settings.width * settings.inks, u16(solid)))
  press.push_rows(rows)
  press
}

// The paper of those ten rows, with no change of the list.
pub fn solid_banner(settings: Settings) -> Paper { after_rows(0, settings).run_out() }

// Pushes the banner's next amounts, as one chunk.
pub fn Press.push(edit self, count: Size) {
  now = Settings { ..@settings, blocked: @blocked }
  @job.push(@amounts[@pushed..@pushed + count], output => @paper.receive(now, output))
  @pushed += count
}

pub fn Press.push_rows(edit self, rows: Size) { @push(rows * @settings.width * @settings.inks) }

pub fn Press.change(edit self, blocked: [Nozzle]) {
  @job.change_blocked(blocked, output => @paper.receive_from_change(@settings, output))
  @blocked = blocked
}

pub fn Press.finish(edit self) {
  now = Settings { ..@settings, blocked: @blocked }
  @job.finish(output => @paper.receive(now, output))
}

// Pushes the rest of the banner, and finishes it.
pub fn Press.run_out(take self) -> Paper {
  @push(@amounts.size - @pushed)
  @finish()
  @paper
}
