// The WAV format, for one channel of 16-bit samples.

pub const sample_rate = 44_100

// The format keeps its size in 32 bits, which is enough for about thirteen and a half hours.
pub type SampleCount = Int where 0 <= it <= (0xffff_ffff - 36) / 2

pub fn header(samples: SampleCount) -> List<u8> {
  var out = copy "RIFF".bytes
  out.put_le32(u32(36 + 2 * samples))
  out.extend("WAVEfmt ")
  out.put_le32(16)  // the size of this chunk
  out.put_le16(1)   // whole-number samples
  out.put_le16(1)   // channels
  out.put_le32(u32(sample_rate))
  out.put_le32(u32(2 * sample_rate))  // bytes a second
  out.put_le16(2)                     // bytes a sample
  out.put_le16(16)                    // bits a sample
  out.extend("data")
  out.put_le32(u32(2 * samples))
  out
}

// Each sample has to be from -1 to 1 once it's multiplied by the gain.
pub fn encode(samples: [F64], gain: F64) -> List<u8> {
  var out = List<u8>()
  out.put_le16s(samples, sample => {
    level = (sample * gain * 32767.0).round().to_int(-32767, 32767) else panic("a sample clips")
    u16.wrap(level)
  })

  out
}

expect encode([0.0, 0.5, -0.5], 2.0) == [0, 0, 0xff, 0x7f, 0x01, 0x80]

test "the header gives the sizes of the file and of its samples" {
  bytes = header(100)
  expect bytes.size == 44 and bytes.le32(4) == 236 and bytes.le32(40) == 200
  expect header(2_147_483_629).le32(4) == 0xffff_fffe
}

test "the header says mono, 16-bit and 44.1 kHz" {
  bytes = header(0)
  expect bytes[..4] == "RIFF".bytes and bytes[8..16] == "WAVEfmt ".bytes
  expect bytes[16..36] == [16, 0, 0, 0, 1, 0, 1, 0, 0x44, 0xac, 0, 0, 0x88, 0x58, 1, 0, 2, 0, 16, 0]
  expect bytes[36..40] == "data".bytes
}
