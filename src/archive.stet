// The ledger as the file published.json has it.
import json { Json }
import ./crews { Crew }
import ./ledger { Ledger }

data Published { crews: List<Crew> }
Published is Json { is_saved = true }

pub data Damaged { problem: Text }

Damaged is Shown {
  fn text(self) -> Text { "published.json is damaged: {@problem}" }
}

pub fn encode(ledger: Ledger) -> List<u8> {
  concat([json.pretty(json.encode(Published { crews: ledger.crews })), "\n"])
}

// `saved` is none if there's no file yet. A damaged one is refused, since starting afresh would let
// everyone spend their credit again.
pub fn decode(saved: [u8]?) -> Ledger {
  contents = saved else return Ledger.new()
  Ledger.restore(json.decode_saved<Published>(contents).crews) catch e {
    fail Damaged { problem: "{e}" }
  }
}
