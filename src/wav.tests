fn section(name: Str, body: [u8]) -> List<u8> {
  concat([name, u32(body.size).le_bytes(), body, List.filled(body.size % 2, u8(0))])
}

fn mono_format(tag: u16, bits: u16) -> List<u8> {
  var body = List<u8>()
  body.put_le16(tag)
  body.put_le16(1)
  body.put_le32(8000)
  body.put_le32(1000 * u32(bits))
  body.put_le16(bits / 8)
  body.put_le16(bits)
  body
}

fn file_of(format: [u8], samples: [u8]) -> List<u8> {
  sections = [section("fmt ", format), section("LIST", "odd"), section("data", samples)]
  section("RIFF", concat(["WAVE", sections[0], sections[1], sections[2]]))
}

test "what's written reads back bit for bit" (frames: List<(u32, u32)>) {
  var samples = List<F32>()
  for (left, right) in frames { samples.extend([F32.from_bits(left), F32.from_bits(right)]) }
  sound = decode(encode(Audio { rate: 44_100, channels: 2, samples }))
  expect sound.rate == 44_100 and sound.channels == 2
  expect sound.samples.map(sample => sample.bits()) == samples.map(sample => sample.bits())
}

test "integers of every width have the same scale" {
  expect decode(file_of(mono_format(1, 16), [0, 0x40, 0, 0x80])).samples == [0.5, -1.0]
  expect decode(file_of(mono_format(1, 24), [0, 0, 0x40, 0, 0, 0x80])).samples == [0.5, -1.0]
  expect decode(file_of(mono_format(1, 32), [0, 0, 0, 0xC0])).samples == [-0.5]
}

test "an integer's lowest bit is kept" {
  expect decode(file_of(mono_format(1, 16), [1, 0])).samples == [1.0 / 32_768.0]
  expect decode(file_of(mono_format(1, 24), [1, 0, 0])).samples == [1.0 / 8_388_608.0]
  expect decode(file_of(mono_format(1, 32), [0xFF; 4])).samples == [-1.0 / 2_147_483_648.0]
}

test "an extensible format is read by its subformat" {
  var format = mono_format(0xFFFE, 16)
  format.extend([22, 0, 16, 0, 4, 0, 0, 0, 1, 0])
  format.grow_by(14, 0)
  expect decode(file_of(format, [0, 0x40])).samples == [0.5]
}

test "a bad file says what's wrong with it" {
  expect decode("") fails :not_wav
  expect decode(file_of(mono_format(1, 8), [0])) fails :unsupported
  expect decode(file_of([1, 0], [])) fails :bad_format
  expect decode(file_of(mono_format(1, 16), [0, 0, 0])) fails :cut_short
}

test "a recording whose length was never filled in isn't taken for an empty one" {
  expect decode(file_of(mono_format(1, 16), []) + [0, 0x40, 0, 0x80]) fails Invalid(_)
}

test "24-bit samples in four bytes each aren't read three bytes at a time" {
  var format = mono_format(1, 24)
  format[12] = 4
  expect decode(file_of(format, [0, 0, 0x40, 0, 0, 0, 0x40, 0, 0, 0, 0x40, 0])) fails Invalid(_)
}

test "however a file is laid out, it's read with the frames that it holds, or refused" {
  (tag, bits) = each((u16(1), u16(16)), (u16(1), u16(24)), (u16(1), u16(32)), (u16(3), u16(32)))
  (channels, padding, frames) = (each(1..=3), each(0..=4), each(1, 2, 3, 6, 12))
  has_length = each(true, false)
  frame_bytes = channels * (Int(bits) / 8 + padding)
  var format = mono_format(tag, bits)
  format[2] = u8(channels)
  format[12] = u8(frame_bytes)
  samples = List.filled(frames * frame_bytes, u8(0x10))
  file = if has_length { file_of(format, samples) } else { file_of(format, []) + samples }
  sound = decode(file) catch Invalid(_) {
    expect padding > 0 or not has_length
    return
  }

  expect sound.frames() == frames and sound.channels == channels
}

test "a file that's cut off anywhere is refused" {
  file = file_of(mono_format(1, 16), [1, 2, 3, 4])
  expect decode(file[..each(12..file.size)]) fails :cut_short
}

test "a damaged file is refused, or has whole frames" (at: u8, byte: u8) {
  var file = file_of(mono_format(1, 16), [1, 2, 3, 4])
  file[Int(at) % file.size] = byte
  sound = decode(file) catch Invalid(_) { return }
  expect sound.frames() * sound.channels == sound.samples.size
}

test "the start of a file is read exactly, and none of its other samples" (
  frames: List<(i8, i8)>,
  wanted: u8,
) {
  samples = frames.flat_map(((left, right)) => [F32(left), F32(right)])
  file = encode(Audio { rate: 8000, channels: 2, samples })
  var bytes_read = 0
  sound = decode_start(file.size, wanted, (at, size) => {
    bytes_read += size
    copy file[at..at + size]
  })

  expect sound.samples == samples.first_items(2 * Int(wanted))
  expect bytes_read == 44 + 4 * sound.samples.size
}

test "a file of zeros is refused without being read through" {
  start = "RIFF____WAVE"
  expect decode_start(4_000_000_000, 10, (at, size) => {
    expect at <= start.size
    if at == 0 { copy start.bytes } else { List.filled(size, u8(0)) }
  }) fails :cut_short
}
