// What an editor can tune.

import ./geometry { Length }
import ./outline { Style }

pub data Options {
  style: Style = Style {},

  // How near the held blocks have to be to a connection to snap to it.
  reach: Length = 32,

  // Another connection has to be more than this much closer to take over the preview.
  switch_margin: Length = 6,
}
