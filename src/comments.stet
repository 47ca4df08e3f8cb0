// The comments of the source language.
import scan { Scanner }

pub const syntax: scan.Comments = scan.Comments { line: "//", open: "/*", close: "*/" }

// A Scanner stops at a comment that never ends, and only `expect_token` says so. Call this once it
// has skipped to a token, before any other way of reading one that has to be there.
pub inline fn reject_unclosed(input: Scanner) {
  if input.rest.starts_with("/*") { fail input.error("a comment isn't closed") }
}
