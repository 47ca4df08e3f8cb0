// The comments of the source language.
import scan { Scanner }

pub const syntax: scan.Comments = scan.Comments { line: "//", open: "/*", close: "*/" }

// Skips to the next token. A Scanner stops at a comment that never ends, and only `expect_token`
// says so. Call this before any other way of reading a token that has to be there.
pub fn skip(edit input: Scanner) {
  if input.skip_to_token() == '/' and input.rest.starts_with(syntax.open) {
    fail input.error("a comment isn't closed")
  }
}
