const earlier_visit: Str = embed "../state/earlier_visit.json"

expect Progress.from_text(earlier_visit)?.best_in("the-howl") == 87

test "saved progress reads back as it was, even beside something unreadable" (
  cuts: List<Cut>,
  points: Percent,
) {
  var progress = Progress()
  progress.keep_cuts("old-faithful", cuts)
  progress.keep_score("the-howl", points)
  text = json.encode(progress)
  damaged = text.replace(`"the-howl"`, `"ninth":-1,"the-howl"`)
  expect Progress.from_text(text) == progress and Progress.from_text(damaged) == progress
}
