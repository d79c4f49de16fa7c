// Checks that a confirmation or a recovery comes from someone who has the cluster's secret. A
// sender's address shows nothing, since it can be forged. Replaying one can't make it count twice,
// because a ticket is only ever good for one move, and a revision for one recovery.
import settings
import sha256
import ./layout { Name }
import ./protocol { Confirmation, Recovery, Rejection }
import ./shard { Move }

const min_secret_size = 16

pub type Verifier { secret: settings.Secret }

// Only this module makes these, so nothing can confirm or recover without a good signature.
pub check SignedConfirmation { pub shard: Size, pub move: Move }
pub check SignedRecovery { pub shard: Size, pub machine: Name, pub revision: Size }

pub fn Verifier.from_env() -> Verifier {
  secret =
    settings.secret("CONFIRM_SECRET") else fail settings.invalid("CONFIRM_SECRET", "isn't set")
  if secret.expose().size < min_secret_size {
    fail settings.invalid("CONFIRM_SECRET", "must have at least {min_secret_size} bytes")
  }

  Verifier { secret }
}

// The message has its numbers as the server writes them, however the request wrote them.
fn Verifier.check_signature(self, message: Str, signature: [u8]) fails Rejection {
  if not sha256.verify(@secret.expose(), message, signature) { fail :bad_signature }
}

spec fn Verifier.has_signed_confirmation(self, confirmation: Confirmation) -> Bool {
  Confirmation { shard, move, signature } = confirmation
  sha256.verify(@secret.expose(), "CONFIRM {shard} {move.machine} {move.ticket}", signature)
}

pub fn Verifier.verify_confirmation(self, confirmation: Confirmation) -> SignedConfirmation
    fails Rejection {
  claim if succeeds {
    result.shard == confirmation.shard and result.move == confirmation.move
  }

  // The signature covers the whole move, and a refusal says only that it was wrong.
  claim if @has_signed_confirmation(confirmation) {
    succeeds
  } else {
    fails Rejection.bad_signature
  }

  Confirmation { shard, move, signature } = confirmation
  @check_signature("CONFIRM {shard} {move.machine} {move.ticket}", signature)
  SignedConfirmation { shard, move }
}

spec fn Verifier.has_signed_recovery(self, recovery: Recovery) -> Bool {
  Recovery { shard, machine, revision, signature } = recovery
  sha256.verify(@secret.expose(), "RECOVER {shard} {machine} {revision}", signature)
}

pub fn Verifier.verify_recovery(self, recovery: Recovery) -> SignedRecovery fails Rejection {
  claim if succeeds {
    result.shard == recovery.shard
      and result.machine == recovery.machine
      and result.revision == recovery.revision
  }

  claim if @has_signed_recovery(recovery) { succeeds } else { fails Rejection.bad_signature }

  Recovery { shard, machine, revision, signature } = recovery
  @check_signature("RECOVER {shard} {machine} {revision}", signature)
  SignedRecovery { shard, machine, revision }
}
