// What a game leaves behind. Its kitchen keeps this for `diary`, and if anyone missed it, the
// server keeps it too, for their `rejoin` line.
import sha256

pub type Ending {
  pub readonly page: Text,  // the last page
  absent_keys: List<Text>,  // of the players who were away
}

pub fn Ending.new(take page: Text, take absent_keys: List<Text>) -> Ending {
  Ending { page, absent_keys }
}

pub fn Ending.was_missed(self) -> Bool { not @absent_keys.is_empty() }

// Returns none unless the key's owner missed this ending.
pub fn Ending.page_for(self, key: Str) -> Text? {
  claim result == if @absent_keys.has(key) { some(@page) } else { none }

  if @absent_keys.any(kept => sha256.constant_time_eq(kept, key)) { @page } else { none }
}
