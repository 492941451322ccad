// What a drawing and a plan are made of.
import json

// Every name is as long as it may be.
pub fn section(number: Int) -> Text { "s{number.zero_pad(63)}" }
pub fn valve(number: Int) -> Text { "V{number.zero_pad(63)}" }
pub fn vent(number: Int) -> Text { "D{number.zero_pad(63)}" }

pub data Source is json.Json { section: Text, required_closed: Int }
pub data Valve is json.Json { tag: Text, from: Text, to: Text, normal: Text = "open" }
pub data Vent is json.Json { tag: Text, section: Text }

pub data Plan is json.Json { work: List<Text>, close: List<Text>, open: List<Text> }
