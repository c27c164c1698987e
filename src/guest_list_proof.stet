// The proof that a guest who's on the list stays there as it grows.
part of guest_list

proof fn nobody_is_struck_off(page: [u8], more: [u8], guests: [Guest]) {
  claim every guest in guests {
    if lists_as_inedible(page, guest) or lists_as_inedible(more, guest) {
      lists_as_inedible(page + more, guest)
    }
  } by {
    joining_keeps(page, more, notice_of(guest))
  }
}

proof fn joining_keeps(a: [u8], b: [u8], words: [u8]) {
  claim if a.contains(words) or b.contains(words) { (a + b).contains(words) }

  prove every at in 0..=a.size {
    if appears_at(a, words, at) { appears_at(a + b, words, at) }
  }

  prove every at in 0..=b.size {
    if appears_at(b, words, at) { appears_at(a + b, words, a.size + at) }
  }
}
