import ../rules/helpers { played }

test "he complains, and then they take turns" {
  scenes = scenes_of(played(:dishes, [:protest, :question]))
  expect scenes.map(scene => "{scene.event.name} {scene.replies} {scene.parts[0].player.name}") == [
    "complaint 0 trombone",
    "remark 0 trumpet",
    "answer 1 trombone",
    "remark 1 trumpet",
    "answer 2 trombone",
  ]
}

test "a player is only heard during his own part" {
  scene = scenes_of(Quarrel(:dishes))[0]
  expect scene.millis == 550 + 1600
  expect scene.breath_of(:trombone, 549.0) is none and scene.breath_of(:trombone, 2150.0) is none
  expect scene.breath_of(:trumpet, 1000.0) is none
  expect scene.breath_of(:trombone, 1000.0) is some(breath) and breath.pitch.is_near(17.6, 0.5)
}

test "a phrase fades in and out, so that it doesn't click" (manner: Manner) {
  whole = Part { player: :trumpet, start: 0, shape: topics.grievance(:solo), manner }
  expect whole.breath_at(0.0).loudness == 0.0 and whole.breath_at(1.0).loudness == 0.0
  for i in 1..20 {
    expect 0.45 <= whole.breath_at(F64(i) / 20.0).loudness <= 1.0
  }
}
