// The bytes of a number.

part of encoding

spec fn varint(number: Int) -> List<u8> { leb128.encoding(max(number, 0)) }

proof fn varint_is_short(size: Size) {
  claim varint(size).size <= if size <= 0xffff { 3 } else { max_size_bytes } by {
    unfold leb128.encoding(size) 9
  }
}
