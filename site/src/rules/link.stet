// What a challenge's link holds.
import ./code { code_of, read_code }
import ./series { Series }

pub fn link_for(series: Series) -> Text { code_of(series) }

// This is none if the link is damaged.
pub fn read_link(link: Str) -> Series? {
  claim never panics

  // A friend never gets another puzzle from a link that was harmed on its way.
  claim every sent: Series {
    if is_cut_short(link, link_for(sent)) or has_one_wrong_byte(link, link_for(sent)) {
      result is none
    }
  }

  // Every code that has been sent as a link gives the game that it always has.
  claim if read_code(link) is some(series) { result == series }

  read_code(link)
}

spec fn is_cut_short(got: [u8], sent: [u8]) -> Bool {
  got.size < sent.size and got == sent[..got.size]
}

spec fn has_one_wrong_byte(got: [u8], sent: [u8]) -> Bool {
  got.size == sent.size and any at in 0..sent.size {
    every i in 0..sent.size { (got[i] != sent[i]) == (i == at) }
  }
}
