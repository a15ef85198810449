test "each finger and each reach has its own weight" {
  finger = each(Finger.all)
  reach = each(Reach.all)
  sent = json
    .object()
    .object("fingers", json.object().put(finger.name, 777))
    .object("reach", json.object().put(reach.name, 888))
  weights = json.decode<Weights>(sent.finish())
  expect Finger.all.filter(it => weights.of_finger(it) == 777) == [finger]
  expect Reach.all.filter(it => weights.of_reach(it) == 888) == [reach]
}
