// A job on a simulated printer whose nozzles can block and come back, for the tests.
import ./halftoner { Job }
import ./paper { Paper }
import ./setup { Nozzle, Settings }

pub data Press { settings: Settings, blocked: List<Nozzle>, job: Job, paper: Paper = Paper {} }

pub fn Press.new(settings: Settings) -> Press {
  Press { settings, blocked: settings.blocked, job: Job.new(settings) }
}

pub fn Press.push(edit self, amounts: [u16]) {
  now = Settings { ..@settings, blocked: @blocked }
  @job.push(amounts, output => @paper.receive(now, output))
}

pub fn Press.change(edit self, blocked: [Nozzle]) {
  @job.change_blocked(blocked, output => @paper.receive_from_change(@settings, output))
  @blocked = blocked
}

pub fn Press.finish(edit self) {
  now = Settings { ..@settings, blocked: @blocked }
  @job.finish(output => @paper.receive(now, output))
}
