// What every saved change has to pass: the checks in safeguards.stet as the server runs, and a
// proof that it keeps to guarantees.stet.
part of state

pub proof fn a_new_rig_is_valid() { claim is_valid(State {}) }

pub State is saved_state.Stored {
  keeps_members = true

  fn rules(before: State, after: State, edit tx: Tx) {
    safeguards.enforce(before, after, edit tx)
    if not tx.skips_proof {
      proved require if is_valid(before) { is_valid(after) and follows(after, before) }
    }
  }
}
