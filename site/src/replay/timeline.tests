test "stepping visits every event in order, and comes back the same way" {
  timeline = Timeline(2)
  events: List<Event> = [
    :growing, :sinking, :bearing, :cracking(0), :falling(0), :cracking(1), :falling(1), :ending,
  ]
  var time = 0.0
  for event in events {
    time = timeline.stop_after(time)
    expect timeline.cue_at(time).event == event
  }

  expect time == 13.5 and timeline.stop_after(time) == time
  for event in reverse events {
    expect timeline.cue_at(time).event == event
    time = timeline.stop_before(time)
  }

  expect time == 0.0
}

test "a cue says how far its event has got" {
  expect Timeline(0).cue_at(2.5) == Cue { event: :sinking, progress: 0.25 }
  expect Timeline(0).cue_at(99.0) == Cue { event: :ending, progress: 1.0 }
}

test "a long collapse is hurried" { expect Timeline(200).length < 20.0 }
