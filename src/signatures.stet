// Which lead did something, and when: as it's saved, and as it's shown.
import server/backend { Tx }
import ./account
import ./state { Signature, State }

// The caller's, at the time of their call. The rules check it against one of their own.
pub fn sign(tx: Tx) -> Signature { Signature { lead_id: tx.user_id, at: tx.now } }

// A Signature as the page has it, with the lead's current name.
pub data Signed { lead_name: Text, at: Moment }

pub fn signed(db: State, signature: Signature) -> Signed {
  Signed { lead_name: account.name_of(db, signature.lead_id), at: signature.at }
}
