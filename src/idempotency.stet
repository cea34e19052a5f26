// Remembers which transfer each idempotency key declared. The store's library answers most repeats
// itself, but it drops its keys by the machine's clock, even while that's wrong.
import error
import sha256
import server/http { Request }
import server/store
import ./units { Second }

const lifetime = 24h  // of planning time

// A hash of the caller and their key, which may be too long to be a table's.
pub type KeyHash = [u8; 32]

pub data KeyUse { transfer_id: Text, at: Moment }
pub type UsedKeys = store.Table<KeyHash, KeyUse>

fn KeyUse.has_expired(self, now: Second) -> Bool { Moment.from_seconds(now) >= @at + lifetime }

pub fn key_of(request: Request, caller: Str) -> KeyHash? {
  // `database.write` refuses a key that can't be read, with the same error as on other routes.
  header = request.header("idempotency-key") catch error.Error { status: 400, .. } { none }
  header.map(key => sha256.sha256("{caller} {key}"))
}

// Returns the id of the transfer that this key has declared within the last day.
pub fn recall(keys: UsedKeys, key: KeyHash?, now: Second) -> Text? {
  used = try keys.get(try key)
  if used.has_expired(now) { none } else { used.transfer_id }
}

pub fn remember(edit keys: UsedKeys, key: KeyHash?, transfer_id: Str, now: Second) {
  if key is some(hash) {
    keys.put(hash, KeyUse { transfer_id, at: Moment.from_seconds(now) })
  }
}

pub fn forget_expired(edit keys: UsedKeys, now: Second) {
  for (hash, used) in keys.all().to_list() {
    if used.has_expired(now) { keys.remove(hash) }
  }
}
