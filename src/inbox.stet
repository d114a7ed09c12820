// Cuts what the machines send into lines. streams.LineReader would either stop at a line that's too
// long, or say nothing of it until its newline, which may never come.

pub const max_line_bytes = 1_000_000

pub type Heard = line(List<u8>) | too_long

// `unfinished` is none while the rest of a line that's too long is skipped.
pub type Inbox { unfinished: List<u8>? }
  claim if @unfinished is some(kept) { kept.size <= 1_000_000 }

pub fn Inbox.new() -> Inbox { Inbox { unfinished: [] } }

// A line counts only once its newline has come, so a reply that's cut off is never acted on.
pub fn Inbox.add(edit self, bytes: [u8]) -> List<Heard> {
  claim every each in result {
    if each is :line(text) { text.size <= 1_000_000 }
  }

  var heard = List<Heard>(), rest = bytes
  loop {
    (piece, after_newline) = rest.cut('\n')
    if edit @unfinished is some(kept) {
      if kept.size + piece.size <= max_line_bytes {
        kept.extend(piece)
      } else {
        @unfinished = none
        heard.push(:too_long)
      }
    }

    rest = after_newline else return heard
    if replace(edit @unfinished, []) is some(text) { heard.push(:line(text)) }
  }
}
