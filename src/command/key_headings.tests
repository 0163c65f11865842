// What a key's heading says of where its puzzle came from.
import server/scenarios { CommandResult, read_file, run_command }
import ../drawing
import ../grades { Grade }
import ../main { with_tool }
import ../samples { expected }

test "a junior key gives the grade that made its puzzle, and then its own" with scenarios {
  with_tool(() => {
    puzzle = run_command("-n 4 -g medium -s 19 --junior").stdout
    key = expected("4-medium-19-junior-key")
    expect run_command("-n 4 -g medium -s 19 --junior -k --key-svg key.svg")
      == CommandResult { stdout: "{puzzle}\n{key}" }
    expect read_file("key.svg")?.contains(">Medium, size 4, seed 19, junior sheet: easy<") == true
  })
}

test "a junior key gives both grades even if they're equal" with scenarios {
  with_tool(() => {
    puzzle = run_command("-n 3 -g medium -s 2 --junior").stdout
    key = expected("3-medium-2-junior-key")
    expect run_command("-n 3 -g medium -s 2 --junior -k")
      == CommandResult { stdout: "{puzzle}\n{key}" }
  })
}

// Returns the options that a reader takes from words like "size 4, easy, seed 7", in any order.
fn options_on(heading: Str) -> Text {
  words = heading.lower_ascii().replace(",", "").words().map(word => "{word}")
  size = words[(words.find("size") else panic("it gives no size")) + 1]
  seed = words[(words.find("seed") else panic("it gives no seed")) + 1]
  grade = words.filter_map(word => Grade.from_name(word))[0]
  "-n {size} -g {grade.name} -s {seed}{if heading.contains("junior sheet") { " --junior" } else { "" }}"
}

// Prints a key, and then prints it again from nothing but what's written on it.
fn expect_key_leads_back(options: Str) {
  first = run_command("{options} -k --key-svg key.svg")
  if first.stderr.starts_with("crossnumber: no junior sheet") { return }
  (_, some(key)) = first.stdout.cut_text("\nKEY (") else panic("there's no key")
  picture = read_file("key.svg") else panic("it wasn't saved")
  given = options_on(key.cut(')').0)
  expect run_command("{given} -k --key-svg again.svg") == CommandResult { stdout: first.stdout }
  expect read_file("again.svg") == picture

  // Any one sheet of the picture will do as well.
  for sheet in drawing.read(picture).sheets() {
    sheet.expect_legible()
    headings = sheet.writings.filter(writing => writing.words.contains("seed"))
    expect headings.map(writing => options_on(writing.words)) == [given]
  }
}

test "what's written on a key prints it again" (seed: Int?, grade: Grade) with scenarios {
  set_time_limit(120s)
  options = if seed is some(number) { "-g {grade.name} -s {number}" } else { "-g {grade.name}" }
  with_tool(() => {
    expect_key_leads_back("-n 3 {options}")
    expect_key_leads_back("-n 3 {options} --junior")
  })
}

test "a junior key of several sheets, or with the longest of seeds, prints again from its heading"
    with scenarios {
  set_time_limit(120s)
  (options, heading) = each(
    ("-n 5 -g hard -s 10", "Sheet 2 of"),
    ("-n 3 -g medium -s -9223372036854775808", "junior sheet: medium"),
  )

  with_tool(() => {
    expect_key_leads_back("{options} --junior")
    expect read_file("key.svg")?.contains(heading) == true
  })
}
