import file_details
import io
import system { FakeDisk }
import ./samples { go, next_start, stations_of, step }

with Fs, Disk, FileInfo, FileControl = FakeDisk.new()

fn owner(lines: Str, signal: Str) -> Text {
  read = stations_of(lines)
  read.name(read.of_signal(signal))
}

test "an exact name wins, and then the longest pattern, whichever line is first" {
  lines: List<Text> = ["all: *", "short: cap*", "long: cap_*, cap_done*", "exact: cap_done, cap"]
  file = each(lines, lines.reversed()).join("\n")
  expect ["fill", "ca", "cap", "caps", "cap_", "cap_done", "cap_done2", "cap*"].map(
    signal => owner(file, signal)
  ) == ["all", "all", "exact", "short", "long", "exact", "long", "short"]
}

test "a signal is shared if nothing matches it, or the line named shared wins it" {
  file = "shared: cap_done, fill*; capper: cap_*; filler: fill_*"
  expect stations_of(file).names == ["capper", "filler"]
  expect owner(file, each("index", "Cap_valve", "my_cap_valve", "cap_done", "filled")) == "shared"
  expect owner(file, "cap_valve") == "capper" and owner(file, "fill_valve") == "filler"
}

test "a change belongs where its signal does, but both starts are shared" {
  read = stations_of("press: go")
  expect read.of_step(each(step("go on"), next_start)) is none
  expect read.of_step(step("go off")) == 0 and read.of_signal("go") == 0
}

test "spaces, blank lines and comments are dropped, and a name ends at the first colon" {
  top = "\u{feff}# The line\r\n\r\n \t\n  # Gr"
  read = parse(concat([top, [u8(0xf6)], "sse\n left arm \t: I:1/0 ,jaws *\t,#2\r\nb:b"]), go)
  expect read.names == ["left arm", "b"]
  expect read.rules.map(rule => "{rule.pattern}") == ["I:1/0", "jaws *", "#2", "b"]
  expect parse(each("", "# None yet\n"), go).names.is_empty()
}

test "a mistake is refused with its line's number" {
  cases: List<(Text, Mistake)> = [
    ("capper cap_*", :no_colon),
    (" : cap_*", :empty_name),
    ("capper:", :bad_pattern(:empty)),
    ("capper: cap_*,", :bad_pattern(:empty)),
    ("capper: a, ,b", :bad_pattern(:empty)),
    ("capper: *_done", :bad_pattern(:inner_star)),
    ("capper: cap**", :bad_pattern(:inner_star)),
    ("filler : cap_*", :repeated_name),
    ("shared: cap_*", :repeated_name),
    ("capper: fill_* ", :repeated_pattern),
    ("capper: index", :repeated_pattern),
    ("capper: cap, cap", :repeated_pattern),
  ]

  (line, mistake) = each(cases)
  file = "# Bottler\nfiller: fill_*\n\nshared: index\n{line}\nlabeler"
  expect parse(file, go) fails BadLine { number: 5, mistake }
}

test "a line that isn't UTF-8 is refused" {
  expect parse(concat(["a: a\nb: ", [u8(0xf6)]]), go) fails BadLine {
    number: 2,
    mistake: :not_utf8,
  }
}

test "only an ordinary file is read, or a link to one" {
  io.save("stations", "filler: fill_*")
  io.make_folders("folder")
  file_details.make_pipe("pipe", 0o600)
  file_details.make_symlink("stations", "link")
  file_details.make_symlink("pipe", "link_to_pipe")

  expect load("link", go).names == ["filler"]
  expect load("missing", go) fails io.Error { reason: :missing, .. }
  expect load("folder", go) fails io.Error { reason: :is_folder, .. }
  blocking: List<Path> = ["pipe", "link_to_pipe", "/dev/null"]
  expect load(each(blocking), go) fails io.Error { reason: :not_file, .. }
}

test "any file is refused, or gives each signal a station that has a name" (
  choices: List<u8>,
  signal: Text,
) {
  pieces = ["a", "b", "é", "shared", ":", ": a*", ": *", ",", "*", " ", "#", "\n"]
  file = choices.map(choice => copy pieces[Int(choice) % pieces.size]).join("")
  read = parse(file, go) catch bad {
    expect 1 <= bad.number <= file.lines().size
    return
  }

  if read.of_signal(each(signal, "a{signal}")) is some(station) {
    expect not read.names[station].is_empty() and read.names[station] != shared_name
  }
}
