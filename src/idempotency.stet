// Remembers which transfer each idempotency key declared. The store's library answers most repeats
// itself, but it drops its keys by the machine's clock, even while that's wrong.
import sha256
import server/store
import ./units { Second }

const lifetime = 24h  // of planning time

// A hash of the caller and their key, which may be too long to be a table's.
pub type KeyHash = [u8; 32]

pub data KeyUse { transfer_id: Text, at: Moment }
pub type UsedKeys = store.Table<KeyHash, KeyUse>

pub fn key_hash(caller: Str, key: Str) -> KeyHash { sha256.sha256("{caller} {key}") }

pub fn KeyUse.new(transfer_id: Str, now: Second) -> KeyUse {
  KeyUse { transfer_id, at: Moment.from_seconds(now) }
}

pub fn KeyUse.has_expired(self, now: Second) -> Bool { Moment.from_seconds(now) >= @at + lifetime }
