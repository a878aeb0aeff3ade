test "each story previews a connection, and shows no marker after the drop" {
  for story in stories() {
    (during, after) = play(story)
    expect during.size == after.size + 1
  }
}
