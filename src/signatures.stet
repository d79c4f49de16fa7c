// Checks that a confirmation comes from someone who has the cluster's secret. A sender's address
// shows nothing, since it can be forged. Replaying a signed confirmation does no harm, because its
// ticket is only ever good for one move.
import settings
import sha256
import ./protocol { Confirmation, Rejection }
import ./shard { Move }

const min_secret_size = 16

pub type Verifier { secret: settings.Secret }

// Only `verify` makes one, so nothing can confirm a move without a good signature.
pub check SignedMove { pub shard: Size, pub move: Move }

pub fn Verifier.from_env() -> Verifier {
  secret =
    settings.secret("CONFIRM_SECRET") else fail settings.invalid("CONFIRM_SECRET", "isn't set")
  if secret.expose().size < min_secret_size {
    fail settings.invalid("CONFIRM_SECRET", "must have at least {min_secret_size} bytes")
  }

  Verifier { secret }
}

spec fn Verifier.has_signed(self, confirmation: Confirmation) -> Bool {
  Confirmation { shard, move, signature } = confirmation
  sha256.verify(@secret.expose(), "CONFIRM {shard} {move.machine} {move.ticket}", signature)
}

pub fn Verifier.verify(self, confirmation: Confirmation) -> SignedMove fails Rejection {
  claim if succeeds {
    result.shard == confirmation.shard and result.move == confirmation.move
  }

  // The signature covers the whole move, and a refusal says only that it was wrong.
  claim if @has_signed(confirmation) { succeeds } else { fails Rejection.bad_signature }

  Confirmation { shard, move, signature } = confirmation
  message = "CONFIRM {shard} {move.machine} {move.ticket}"
  if not sha256.verify(@secret.expose(), message, signature) { fail :bad_signature }
  SignedMove { shard, move }
}
