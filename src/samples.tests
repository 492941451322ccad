// What the tests of several modules share.
import json
import ./piping { Piping }

pub const platform_json: Str = embed "../examples/platform.json"

pub fn platform() -> Piping {
  json.try_decode<Piping>(platform_json) else panic("the example platform can't be read")
}
