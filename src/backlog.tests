type Line = first | second | third

// A line of none answers the oldest that's owed.
test "a backlog agrees with a plain list" (lines: List<Line?>) {
  var backlog = Backlog.new(), model = List<Text>()
  backlog.turn_to("a")
  for line in lines {
    if line is some(sent) {
      backlog.note_sent(sent.name)
      _ = model.push_unique(sent.name)
    } else if not model.is_empty() {
      backlog.note_answered("a", model.remove(0))
    }

    expect backlog.owed("a") == model
  }
}
