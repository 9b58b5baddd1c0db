test "a level reads back as it's printed" (level: Level) { expect Level.read("{level}") == level }

test "a level needs both limits, in range" {
  expect Level.read("1800:1200") == Level { max_height: 1800, max_weight: 1200 }
  expect Level.read(each("", "1800", "1800:", "0:1200", "1800:10000", "1:2:3")) is none
}
