// The term that the claims about printing share.

// What's on standard output once each of the lines has been printed.
pub spec fn printed_form(lines: [Text]) -> [u8] { lines.flat_map(line => "{line}\n".bytes) }
