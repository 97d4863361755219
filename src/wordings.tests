// Wordings that several files' tests send, as JSON.

// This has one card, for its meaning.
pub const bare_hold: Str = `{"text":"Hold","meaning":"Stop"}`
