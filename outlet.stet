// What the print program is sent. Everything goes through an Outlet, which keeps a record of it for
// the claims. That record is never built, so it takes no time or memory.
import ./fate { Listing }

// One sweep of the head. `lines` is only lent until the callback returns.
pub data Pass {
  // Rows to move the paper before this pass. It's 0 for the first pass, and at least 1 after that.
  advance: Int,
  // The row that's now under nozzle 0. Nozzle n is over `row - n * pitch`.
  row: Int,
  // No nozzle fires, so the head needn't sweep. The paper still has to move.
  is_blank: Bool,
  bytes_per_line: Int,
  // A line for each nozzle of ink 0, then for each of ink 1, and so on. A line has two bits for
  // each pixel, with the first pixel in the top bits. 0 is no drop, and 1 is the smallest.
  lines: [u8],
}

// The unfired drops of one ink in one row, when no working nozzle has yet to pass over it. They're
// never fired or reported again. `line` is packed as in a Pass, and is only lent until the callback
// returns.
pub data Unprintable { row: Int, ink: Int, drops: Int, line: [u8] }

pub type Output = pass(Pass) | unprintable(Unprintable)

pub spec data SentPass {
  advance: Int,
  row: Int,
  is_blank: Bool,
  bytes_per_line: Int,
  lines: List<u8>,
}

pub spec data SentReport {
  row: Int,
  ink: Int,
  drops: Int,
  line: List<u8>,
  // How many passes had been sent before it.
  passes: Int,
  // Which list of blocked nozzles was the newest, counting from 0.
  list: Int,
}

pub type Outlet {
  pub readonly passes: ProofOnly<List<SentPass>>,
  pub readonly reports: ProofOnly<List<SentReport>>,
}

pub fn Outlet.new() -> Outlet { Outlet { passes: proof_only([]), reports: proof_only([]) } }

pub spec fn Outlet.drops_reported(self) -> Int { @reports.sum(sent => sent.drops) }

pub fn Outlet.send_pass(edit self, pass: Pass, emit: fn(Output)) {
  spec sent = SentPass {
    advance: pass.advance,
    row: pass.row,
    is_blank: pass.is_blank,
    bytes_per_line: pass.bytes_per_line,
    lines: pass.lines,
  }

  emit(:pass(pass))
  @passes = proof_only(@passes + [sent])
}

pub fn Outlet.report(
  edit self,
  loss: Unprintable,
  lists: ProofOnly<List<Listing>>,
  emit: fn(Output),
) {
  spec sent = SentReport {
    row: loss.row,
    ink: loss.ink,
    drops: loss.drops,
    line: loss.line,
    passes: @passes.size,
    list: lists.size - 1,
  }

  emit(:unprintable(loss))
  @reports = proof_only(@reports + [sent])
}
