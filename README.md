# snap_blocks

Runs the dragging of interlocking command and value blocks, for visual programming editors.
