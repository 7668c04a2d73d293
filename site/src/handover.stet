// A whole move as text that fits in a link, for handing it to a colleague. It goes after the "#",
// which a browser doesn't send to the page's host.
import codec
import json
import ./move { Move }

pub fn pack(move: Move) -> Text { codec.base64_url(json.encode(move)) }

pub fn unpack(packed: Str) -> Move? {
  json.try_decode<Move>(try (try codec.from_base64_exact(packed, codec.base64_url_safe)).utf8())
}

test "a move comes out of its link as it went in" (move: Move) { expect unpack(pack(move)) == move }

expect unpack("e30") is none and unpack("not base64!") is none
