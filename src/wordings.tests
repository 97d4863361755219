// Wordings that several files' tests send, as JSON. A file that needs another gives it another
// name.
import json

// These have one card each, for the meaning.
pub const roger: Str = `{"text":"Roger","meaning":"Received"}`
pub const over: Str = `{"text":"Over","meaning":"Go on"}`
pub const bare_hold: Str = `{"text":"Hold","meaning":"Stop"}`

pub fn with_meaning(meaning: Str) -> Text {
  json.object().put("text", "Piece").put("meaning", meaning).finish()
}

// This has all three cards.
pub const line_up: Str =
  `{"text":"Line up and wait","meaning":"Enter the runway","missing_word":"wait","reply":"Wilco"}`

// A phrase and two parts to split it into. Both keep its reply, and only Taxiing its meaning.
pub const hold: Str = `{"text":"Hold","meaning":"Stop","reply":"Holding"}`
pub const taxiing: Str = `{"text":"Hold","context":"Taxiing","meaning":"Stop","reply":"Holding"}`
pub const flying: Str = `{"text":"Hold","context":"Flying","meaning":"Circle","reply":"Holding"}`
