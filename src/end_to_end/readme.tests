// The first run in README.md has to work as it's shown.
import server/scenarios
import ../main { expect_log }

with scenarios

const readme: [u8] = embed "../../README.md"
const example: [u8] = embed "../../examples/first.yard"

test "the README shows the first example's script, and then its log" {
  text = readme.utf8() else panic("the README is UTF-8")
  [_, script, _, log, ..] = text.split_text("```\n") else panic("it has two fenced blocks")
  expect example.utf8() == script
  expect_log(script, log)
}
