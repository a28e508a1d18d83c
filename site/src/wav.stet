// A dynasty's whole chorus, as a WAV file.
import ./broods { first_year }
import ./dynasty { Dynasty }
import ./summers
import ./synth { sample_rate }

const channels = 2
const sample_bytes = 2

pub fn chorus(dynasty: Dynasty) -> List<u8> {
  // Each year so far is recorded once, in order, from its own summer.
  claim before synth.record(summer) {
    summer == summers.summer_of(dynasty, first_year + 1 + synth.record.calls.size)
  }

  claim synth.record.calls.size == dynasty.year - first_year

  var samples = List<u8>()
  for year in first_year + 1..=dynasty.year {
    recording = synth.record(summers.summer_of(dynasty, year))
    for at in 0..recording.left.size {
      samples.put_le16(encode(recording.left[at]))
      samples.put_le16(encode(recording.right[at]))
    }
  }

  header(u32(samples.size)) + samples
}

fn encode(sample: F32) -> u16 {
  u16.wrap((F64(sample) * 32_767.0).to_int_clamped(-32_767, 32_767))
}

fn header(data_bytes: u32) -> List<u8> {
  var bytes = List<u8>()
  bytes.extend("RIFF")
  bytes.put_le32(36 + data_bytes)
  bytes.extend("WAVEfmt ")
  bytes.put_le32(16)  // This is the size of the six fields below.
  bytes.put_le16(1)   // The samples aren't compressed.
  bytes.put_le16(channels)
  bytes.put_le32(sample_rate)
  bytes.put_le32(sample_rate * channels * sample_bytes)
  bytes.put_le16(channels * sample_bytes)
  bytes.put_le16(8 * sample_bytes)
  bytes.extend("data")
  bytes.put_le32(data_bytes)
  bytes
}
