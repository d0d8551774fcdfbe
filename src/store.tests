// An accepted.bin as it was saved before it had a checksum.
pub fn without_trailer(batch: Size, roster: Roster) -> List<u8> {
  encode(Accepted { batch, roster })
}
