// A design as text that can go in a link.
import codec
import json
import ./design { Design }

pub fn encode(design: Design) -> Text { codec.base64_url(json.encode(design)) }

// A link may have been cut short, or edited by hand.
pub fn decode(text: Str) -> Design? {
  bytes = try codec.from_base64(text)
  (try json.try_decode<Design>(try bytes.utf8())).renumbered()
}

test "a design comes back from its link, and not from part of it" (design: Design) {
  text = encode(design)
  expect decode(text) == design.renumbered()
  expect decode(text[..text.size - 4]) is none
}
