// The count of beads that have come into the machine and gone out of it. For the proofs, it also
// remembers which beads those were.
import ./bead { Bead }

pub type Ledger {
  pub readonly poured: Int = 0,
  pub readonly sold: Int = 0,
  pub readonly scrapped: Int = 0,
  pub readonly spilled: Int = 0,  // those of the scrapped that never got into the hopper
  pub readonly arrived: ProofOnly<List<Bead>> = proof_only([]),
  pub readonly departed: ProofOnly<List<Bead>> = proof_only([]),
}
  claim @arrived.size == @poured
  claim @departed.size == @sold + @scrapped

pub fn Ledger.new() -> Ledger { Ledger {} }

pub fn Ledger.note_poured(edit self, bead: Bead) {
  @poured += 1
  @arrived = proof_only(@arrived + [bead])
}

pub fn Ledger.note_scrapped(edit self, bead: Bead) {
  @scrapped += 1
  @departed = proof_only(@departed + [bead])
}

pub fn Ledger.note_spilled(edit self, bead: Bead) {
  @note_scrapped(bead)
  @spilled += 1
}

pub fn Ledger.note_sold(edit self, beads: [Bead]) {
  @sold += beads.size
  @departed = proof_only(@departed + beads)
}
