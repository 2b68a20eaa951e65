test "the hindmost axle's bounces are kept out, in whichever order the axles were added" {
  (front, back) = (Axle { a_us: 0, b_us: 72_000 }, Axle { a_us: 194_400, b_us: 266_400 })
  var lanes = Lanes.new(20_000)
  lanes.add_all(each([front, back], [back, front]))
  expect not lanes.admits(Axle { a_us: back.a_us + 20_000, b_us: back.b_us + 20_000 })
  expect lanes.admits(Axle { a_us: back.a_us + 20_001, b_us: back.b_us + 20_000 })
}
