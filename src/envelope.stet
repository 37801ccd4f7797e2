// Wraps bytes in one line of ASCII text, which shows whether it's been damaged since.

import codec
import crc
import unicode

// Saves have to stay readable, so a new layout needs a new prefix, and this one is kept beside it.
const prefix = "checkorder1:"

pub type Flaw = foreign | damaged

pub fn seal(contents: [u8]) -> Text {
  claim open(result) == contents

  body = codec.base64(contents)
  "{prefix}{body}.{checksum(body)}"
}

// The body has no dot, so a text that's cut short lacks its checksum, or some of it.
pub fn open(text: Str) -> List<u8> fails Flaw {
  (body, given) = (unicode.trim(text).strip_prefix(prefix) else fail Flaw.foreign).cut('.')
  if given != checksum(body) { fail Flaw.damaged }
  codec.from_base64(body) else fail Flaw.damaged
}

// It's of the text and not the bytes, since base64 can spell the same bytes in several ways.
fn checksum(body: Str) -> Text { crc.crc32(0, body).hex(8) }
