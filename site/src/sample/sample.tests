import json
import ../rules/links { is_sound }

test "the sample is sound, and reads back as it was saved" {
  register = sample_register()
  expect is_sound(register)
  expect json.try_decode<Register>(json.encode(register)) == register
}
