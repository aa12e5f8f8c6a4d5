// Shares out the model among a herd. Each animal has a lane, and they're counted from the left.
//
// There are two layouts, and `Lane.new` has all that differs between them:
// - A small herd has every walking stage stood along its tracks, which keep apart to leave room for
//   them. It doesn't reach the ends of the bench, so nor do its labels.
// - A large herd is only shown setting off and arriving, so its tracks can draw together. Its
//   labels need all the height that there is.

// Seven arrivals fill the bench. An eighth would crowd them closer than route.tests allows.
pub const largest_herd = 7

const largest_small_herd = 4

// `across_herd` is 0 for the first animal and 1 for the last.
pub type Track = keeping_apart | drawing_together(across_herd: F32)

pub data Lane {
  // 0 is one end of the bench and 1 is the other. A place is in the middle of its own share.
  along_bench: F32,
  track: Track,
  shows_every_stage: Bool,
  label_baseline: F32,  // in pixels of a picture of the usual width
}

// The labels go down in steps above the bench, which slopes down the picture, so that no leader
// line crosses another's words.
const top_baseline: F32 = 62
const label_fall: F32 = 294  // from the top baseline to the lowest

pub fn Lane.new(at: Int, herd_size: Int) -> Lane {
  along_bench = (F32(at) + 0.5) / F32(herd_size)
  if herd_size <= largest_small_herd {
    Lane {
      along_bench,
      track: :keeping_apart,
      shows_every_stage: true,
      label_baseline: top_baseline + label_fall * along_bench,
    }
  } else {
    gaps = F32(herd_size - 1)
    Lane {
      along_bench,
      track: :drawing_together(across_herd: F32(at) / gaps),
      shows_every_stage: false,
      // Dividing first would round differently, and move a label in a herd of six.
      label_baseline: top_baseline + label_fall * F32(at) / gaps,
    }
  }
}
