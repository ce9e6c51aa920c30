// Proves that a preview can be trusted. Nothing calls these functions.
part of contest

// An operator can apply a preview to any later contest that has the same pillow, and to no other.
// It then does just what was shown.
pub fn applies_as_previewed(
  earlier: Contest,
  query: Query,
  edit later: Contest,
  sender: Member,
  received_at: Moment,
) -> ProofOnly<Bool> fails nothing {
  claim result

  :answered(:previewed(shown, some(preview))) = earlier.look_up(query) else return proof_only(true)
  may_apply = sender.role is :operator and later.pillow == earlier.pillow
  answer = later.execute(Command { sender, action: :apply_sheet(preview), received_at }) catch _ {
    return proof_only(not may_apply)
  }

  proof_only(
    may_apply
      and later.pillow == shown.pillow
      and answer == :announced(:revised(shown.changes, shown.pillow.progress()))
  )
}

// A sheet can't reach a season that `add` couldn't: starting from nothing, every reading would be
// accepted in turn, and would leave the same pillow.
pub fn stands_as_if_added(contest: Contest, query: Query) -> ProofOnly<Bool> fails nothing {
  claim result

  :answered(:previewed(shown, _)) = contest.look_up(query) else return proof_only(true)
  var by_hand = Pillow.new()
  if contest.pillow.earliest is some(day) {
    by_hand.set_earliest(day) catch _ { return proof_only(false) }
  }

  for at, reading in shown.pillow.readings {
    invariant by_hand.readings == shown.pillow.readings[..at]
    invariant by_hand.earliest == contest.pillow.earliest

    by_hand.add(reading) catch _ { return proof_only(false) }
  }

  proof_only(by_hand == shown.pillow)
}
