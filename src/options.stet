// What an editor can tune.

import ./geometry { Length }
import ./outline { Style }

pub data Options {
  style: Style = Style {},

  // How near the held blocks have to be to a connection to snap to it.
  reach: Length = 32,

  // Another connection has to be more than this much closer to take over the preview.
  switch_margin: Length = 6,

  // The space that's left around a stack that's bumped aside.
  bump_gap: Length = 16,

  // The farthest that it's moved to the right, or downward.
  bump_range: Length = 400,
}
