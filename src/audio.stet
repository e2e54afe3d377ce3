// Sound in memory. A frame has one sample for each channel.

// The ranges of these three are those of a WAV file's fields.
pub type Frames = Int where 0 <= it <= 0xFFFF_FFFF
pub type Rate = Int where 1 <= it <= 0xFFFF_FFFF
pub type Channels = Int where 1 <= it <= 0xFFFF

// The channels are interleaved, and full scale is 1.
pub data Audio { rate: Rate, channels: Channels, samples: List<F32> }

pub fn Audio.frames(self) -> Size { @samples.size / @channels }

// Adds silence at the end, in which an effect's tail can ring out.
pub fn Audio.padded_to(take self, frames: Frames) -> Audio {
  @samples.grow_to(frames * @channels, 0.0)
  self
}
