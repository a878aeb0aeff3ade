// What an editor can tune.

import ./outline { Style }

pub data Options { style: Style = Style {} }
