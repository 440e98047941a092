// What a challenge's link holds: a code, after a check of it, as in "14-749-b..55.351.0718".
//
// The check is the code's length and the sum of its bytes, so any cut changes the first, and any
// one wrong character the second. Older links are a bare code, which never has a dash. A new one
// has two, so that one slip can't make it pass for an old one.
import ./code { code_of, read_code }
import ./series { Series }

pub fn link_for(series: Series) -> Text { with_check(code_of(series)) }

fn with_check(code: Str) -> Text { "{code.size}-{code.bytes.sum(byte => Int(byte))}-{code}" }

// This is none if the link is damaged.
pub fn read_link(link: Str) -> Series? {
  claim never panics

  // A friend never gets another puzzle from a link that was harmed on its way.
  claim every sent: Series {
    if is_cut_short(link, link_for(sent)) or has_one_wrong_byte(link, link_for(sent)) {
      result is none
    }
  }

  // Nor from one whose wrong character takes more than a byte.
  claim if result is not none {
    every byte in link.bytes { byte < 128 }
  }

  // Every code that has been sent as a link gives the game that it always has.
  claim if read_code(link) is some(series) { result == series }

  (_, some(code)) = link.cut_last('-') else return read_code(link)
  if link != with_check(code) { return none }

  prove every sent: Series {
    not is_cut_short(link, link_for(sent)) and not has_one_wrong_byte(link, link_for(sent))
  } by {
    cut_shows(code, code_of(sent))
    wrong_byte_shows(code, code_of(sent))
  }

  read_code(code)
}

spec fn is_cut_short(got: [u8], sent: [u8]) -> Bool {
  got.size < sent.size and got == sent[..got.size]
}

spec fn has_one_wrong_byte(got: [u8], sent: [u8]) -> Bool {
  got.size == sent.size and any at in 0..sent.size {
    every i in 0..sent.size { (got[i] != sent[i]) == (i == at) }
  }
}

spec fn byte_sum(code: [u8]) -> Int { code.sum(byte => Int(byte)) }

// A cut that spares the check leaves a code that's shorter than the check says.
proof fn cut_shows(got: Str, sent: Str) {
  claim not is_cut_short(with_check(got), with_check(sent))

  if is_cut_short(with_check(got), with_check(sent)) {
    lost = with_check(sent).bytes[with_check(got).size..]
    (got_size, got_sum) = (signed_decimal(got.size), signed_decimal(byte_sum(got)))
    (sent_size, sent_sum) = (signed_decimal(sent.size), signed_decimal(byte_sum(sent)))
    prove with_check(sent) == with_check(got).bytes + lost
    joined_parts_match(got_size, got_sum + "-" + got + lost, '-', sent_size, sent_sum + "-" + sent)
    prove got_size == sent_size
    joined_parts_match(got_sum, got.bytes + lost, '-', sent_sum, sent)
    distinct_ints_print_differently(got.size, sent.size)
  }
}

// One wrong byte can't move a dash. So it's either in the check of the same code, or it's in the
// code and changes its sum.
proof fn wrong_byte_shows(got: Str, sent: Str) {
  require not got.has('-') and not sent.has('-')
  claim not has_one_wrong_byte(with_check(got), with_check(sent))

  (one, other) = (with_check(got).bytes, with_check(sent).bytes)
  if has_one_wrong_byte(one, other) {
    (got_size, got_sum) = (signed_decimal(got.size), signed_decimal(byte_sum(got)))
    (sent_size, sent_sum) = (signed_decimal(sent.size), signed_decimal(byte_sum(sent)))

    // Each link has just its two dashes, so they're in the same places in both.
    prove every i in 0..one.size {
      (one[i] == '-') == (i == got_size.size or i == got_size.size + 1 + got_sum.size)
    }

    prove one[got_size.size] == '-' and one[got_size.size + 1 + got_sum.size] == '-'
    prove other[sent_size.size] == '-' and other[sent_size.size + 1 + sent_sum.size] == '-'
    prove got != sent
    distinct_ints_print_differently(byte_sum(got), byte_sum(sent))
    sum_shows(got, sent)
  }
}

proof fn sum_shows(got: [u8], sent: [u8]) {
  require has_one_wrong_byte(got, sent)
  claim byte_sum(got) != byte_sum(sent)
}
