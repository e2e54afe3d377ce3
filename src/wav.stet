// Reads and writes WAV files.
import ./audio { Audio, Channels, Rate }

// The file's header, and the most that its 32-bit size can count.
pub const max_file_bytes = 8 + 0xFFFF_FFFF

const integer_tag = 1
const float_tag = 3
const extensible_tag = 0xFFFE

pub table Invalid | message: Str {
  not_wav         | "isn't a WAV file"
  cut_short       | "is cut short"
  bad_format      | "has a missing or damaged format"
  unsupported     | "isn't 16-, 24- or 32-bit PCM, or 32-bit float"
  unfinished      | "has no length in its header, as if it was never closed"
  padded          | "has padding between its samples"
  too_large       | "is too large for a WAV file of floats"
}

table Encoding | width: Int {
  int16        | 2
  int24        | 3
  int32        | 4
  float32      | 4
}

data Format { encoding: Encoding, channels: Channels, rate: Rate }

fn Format.frame_bytes(self) -> Int { @encoding.width * @channels }

pub fn decode(file: [u8]) -> Audio {
  decode_start(file.size, file.size, (at, size) => copy file[at..at + size])
}

// Decodes the first `max_frames` of a file, and reads none of its other samples. `read` is given a
// position and a size, which are within the file.
pub fn decode_start<E>(
  file_size: Size,
  max_frames: Size,
  read: fn(Size, Size) -> List<u8> fails E,
) -> Audio {
  claim if succeeds { result.frames() <= max_frames }

  header = read(0, min(file_size, 12))
  if not header.starts_with("RIFF") or header.size < 12 or header[8..12] != "WAVE" {
    fail Invalid.not_wav
  }

  var format: Format? = none, at = 12
  loop {
    if at > file_size - 8 { fail Invalid.cut_short }
    section = read(at, 8)
    size = Int(section.le32(4) else fail Invalid.cut_short)
    at += 8

    // A file that was never filled in would otherwise be read as millions of empty sections.
    if size > file_size - at or section.le32(0) == 0 { fail Invalid.cut_short }
    if section.starts_with("fmt ") { format = decode_format(read(at, min(size, format_bytes))) }
    if section.starts_with("data") {
      found = format else fail Invalid.bad_format
      if size == 0 and at < file_size { fail Invalid.unfinished }
      if size % found.frame_bytes() != 0 { fail Invalid.cut_short }
      frames = min(size / found.frame_bytes(), max_frames)
      return decode_samples(read(at, frames * found.frame_bytes()), frames, found)
    }

    at += size + size % 2  // Each section is padded to an even size.
  }
}

// The size of the longest format, which is the extensible one.
const format_bytes = 40

fn decode_format(body: [u8]) -> Format {
  var tag = body.le16(0) else fail Invalid.bad_format
  if tag == extensible_tag { tag = body.le16(24) else fail Invalid.bad_format }
  channels = body.le16(2) else fail Invalid.bad_format
  rate = body.le32(4) else fail Invalid.bad_format
  frame_bytes = body.le16(12) else fail Invalid.bad_format
  bits = body.le16(14) else fail Invalid.bad_format
  format = Format {
    encoding: encoding_of(tag, bits) else fail Invalid.unsupported,
    channels: Channels.of(channels) else fail Invalid.bad_format,
    rate: Rate.of(rate) else fail Invalid.bad_format,
  }

  // Writers disagree on which end of a sample the padding goes, so it can't just be skipped.
  if frame_bytes > format.frame_bytes() { fail Invalid.padded }
  format
}

table encoding_of(tag: Int, bits: Int) -> Encoding? {
  wav.integer_tag | 16 => :int16
  wav.integer_tag | 24 => :int24
  wav.integer_tag | 32 => :int32
  wav.float_tag   | 32 => :float32
  _               | _  => none
}

fn decode_samples(body: [u8], frames: Size, format: Format) -> Audio {
  width = format.encoding.width
  samples = List.filled_by(frames * format.channels, index => {
    decode_sample(body[index * width..(index + 1) * width], format.encoding)
  })

  Audio { rate: format.rate, channels: format.channels, samples }
}

fn decode_sample(bytes: [u8], encoding: Encoding) -> F32 {
  // The bytes end up at the top of the word, so that every width has the same sign bit and scale.
  var word: u32 = 0
  for byte in bytes { word = (word >> 8) | (u32(byte) << 24) }
  if encoding is :float32 { F32.from_bits(word) } else { F32(i32.wrap(word)) / 2147483648.0 }
}

// The most that `encode` can write, counting every channel.
pub const max_samples = (max_file_bytes - 44) / 4

// Writes 32-bit floats, so that nothing is rounded.
pub fn encode(sound: Audio) -> List<u8> {
  data_bytes = sound.samples.size * 4
  var file = List<u8>()
  file.extend("RIFF")
  file.put_le32(u32.of(36 + data_bytes) else fail Invalid.too_large)
  file.extend("WAVEfmt ")
  file.put_le32(16)
  file.put_le16(float_tag)
  file.put_le16(u16(sound.channels))
  file.put_le32(u32(sound.rate))
  file.put_le32(u32.of(sound.rate * sound.channels * 4) else fail Invalid.too_large)
  file.put_le16(u16.of(sound.channels * 4) else fail Invalid.too_large)
  file.put_le16(32)
  file.extend("data")
  file.put_le32(u32(data_bytes))
  file.reserve(data_bytes)
  for sample in sound.samples { file.put_le32(sample.bits()) }
  file
}
