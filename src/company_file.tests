import tasks
import ./model { Troupe }

const small = """
  # The performers can come first.
  performer Ada Quill: *Captain, mate
  performer Bo:  Captain , * Mate,
  performer New Hire:
  learner new  hire: mate , Captain,

  role Captain: Harbor, Act 2: Storm
  role Mate: Act 2: Storm
  scene Harbor
  scene Act 2: Storm
  """

fn refusal(text: Str) -> Text {
  _ = parse(text) catch error { return "{error.line_number else 0}: {error.message}" }
  "accepted"
}

test "a file becomes masks" {
  company = parse(small)
  expect company.performers.list(company.performers.all()) == "Ada Quill, Bo, New Hire"
  expect company.learned[..3] == [0b11, 0b11, 0] and company.knowers[..2] == [0b011, 0b011]
  expect company.usual_cast[..2] == [0, 1]
  expect company.scenes.list(company.scenes_with(0b01)) == "Harbor, Act 2: Storm"
  expect company.scenes.list(company.scenes_with(0b10)) == "Act 2: Storm"
}

test "a learner line can come anywhere, and is read as a performer's is" {
  learners = parse("learner\tBO :\n" + small + "\nlearner Ada Quill: Mate, Mate").learners
  expect learners.listed == 0b111 and learners.by_role[..3] == [0b100, 0b101, 0]
}

test "learner lines say who could learn what, and change nothing else" (seed: u64) {
  plain = Troupe.random(seed, 1, 64)
  troupe = plain.with_learners(seed)
  var company = parse(troupe.file())
  expect company.learners.listed == model.mask_of(troupe.learners.keys())
  for role in 0..64 {
    pupils = troupe.learners.keys().filter(pupil => troupe.learners[pupil].has(role))
    expect company.learners.by_role[role] == model.mask_of(pupils)
  }

  company.learners = Learners {}
  expect facts(company) == facts(parse(plain.file()))
}

test "a mistake in a learner line is explained" {
  (line, message) = each(
    ("learner", "a learner's name needs a colon after it"),
    ("learner Bo", "a learner's name needs a colon after it"),
    ("learner Bo Mate", "a learner's name needs a colon after it"),
    ("learner Bo: *Mate", "a learner line can't have a star"),
    ("learner Bo: Mate, *", "a learner line can't have a star"),
    ("learner *Bo: Mate", "a name can't have a comma or a star, and a list follows a colon"),
    ("learner Zed:", "there is no performer called \"Zed\""),
    ("learner : Mate", "there is no performer called \"\""),
    ("learner Ada: Mat", "there is already a learner line for Ada"),
    ("learner Bo: Mate, Cook", "there is no role called \"Cook\""),
  )
  file = "learner ADA:\n{line}\nrole Mate\nperformer Ada: *Mate\nperformer Bo:\n"
  expect refusal(file) == "2: {message}"
}

test "a learner's name can't hold a note, even if it matches a performer's" {
  file = "role Mate\nperformer Ada: *Mate\nperformer Swing #2:\nlearner "
  expect refusal(file + "swing #2: Mate") == "accepted"
  name = each("Ada # next month", "Swing #\u{200b}2")
  expect refusal(file + "{name}: Mate").starts_with("4: a comment has to be a whole line")
}

test "names that are merely alike differ, and two people or a note in brackets are one name" {
  (name, other) = each(
    ("\u{218}tefan", "\u{15e}tefan"),
    ("Νίκος", "ΝΙΚΟΣ"),
    ("\u{639}\u{644}\u{6cc}", "\u{639}\u{644}\u{64a}"),
    ("Swing 2", "Swing ２"),
    ("タナカ", "ﾀﾅｶ"),
    ("Bo", "Bo & Cy"),
    ("Bo", "Bo (learning)"),
  )
  performers = parse("role Mate\nperformer {name}: *Mate\nperformer {other}: Mate").performers
  expect performers.list(performers.all()) == "{name}, {other}" and performers.find(other) == 1
}

test "a name can't have a direction mark" {
  expect refusal("{each(Kind.all).name} Bo{each("\u{200e}", "\u{200f}")}:")
    == "1: a name can't have a tab or another control character"
}

test "a file from Windows reads the same" {
  expect parse("\u{feff}" + small.replace("\n", "\r\n")).learned == parse(small).learned
}

test "a mistake is explained, with its line" {
  expect refusal("# nothing") == "0: there are no roles"
  expect refusal("\nsinger Ada") == "2: a line has to begin with scene, role, performer or learner"
  expect refusal("role") == "1: the name is missing"
  expect refusal("performer Ada *Mate:")
    == "1: a name can't have a comma or a star, and a list follows a colon"
  expect refusal("scene Rain, Again")
    == "1: a name can't have a comma or a star, and a list follows a colon"
  expect refusal("role A\u{1b}[2J") == "1: a name can't have a tab or another control character"
  expect refusal("role Mate\nrole MATE") == "2: there is already a role called MATE"
  expect refusal("role Mate: Storm") == "1: there is no scene called \"Storm\""
  expect refusal("role Mate\nperformer Ada: *Mat") == "2: there is no role called \"Mat\""
}

test "the usual cast has one performer for each role, and nobody twice" {
  expect refusal("role A\nperformer Ada: A") == "1: nobody usually plays A: mark someone with *A"
  expect refusal("role A\nperformer Ada: *A\nperformer Bo: *A") == "3: Ada already plays A"
  expect refusal("role A\nrole B\nperformer Ada: *A, *B")
    == "3: a performer can have only one usual role"
}

test "there can be 64 of each kind, and no more" {
  var text = ""
  for n in 0..64 {
    text.add("scene s{n}\nrole r{n}: s{n}\nperformer p{n}: *r{n}\n")
  }

  company = parse(text)
  expect company.learned[63] == 1 << 63 and company.appearances[63] == 1 << 63

  kind = each(Kind.all)
  expect refusal(text + "{kind.name} extra:") == "193: there can be at most 64 {kind.name}s"
}

test "a damaged file is read or refused, and never panics" (position: u16, new_byte: u8?) {
  var input = copy small.bytes
  at = Int(position) % input.size
  if new_byte is some(byte) { input[at] = byte } else { input.truncate(at) }
  _ = tasks.isolated(limits: tasks.Limits { cpu: :total(1s) }, () => refusal(input.utf8_lossy()))
}

// Everything that a file says.
fn facts(company: Company) -> (List<Text>, List<u64>) {
  names = [company.scenes, company.roles, company.performers].map(kind => kind.list(kind.all()))
  cast = company.usual_cast.map(performer => u64(performer))
  learners = company.learners.by_role[..] + [company.learners.listed]
  (names, company.learned[..] + company.appearances[..] + cast + learners)
}

// A slip that's accepted mustn't change the company.
fn expect_harmless_or_refused(meant: Str, typed: Str) {
  company = parse(typed) catch _ { return }
  expect facts(company) == facts(parse(meant))
}

test "a colon or a comma that's left out or mistyped never changes a list" (seed: u64) {
  file = Troupe.random(seed, 1, 6).with_learners(seed).file()
  for at, byte in file.bytes {
    // With no list after it, a mistyped colon is only an odd end to a name.
    if byte is not ':' | ',' or file[at + 2] == '\n' { continue }
    for slip in [" ", "; ", ";", ", ", ": ", ". ", " - ", " = ", "\t", "："] {
      expect_harmless_or_refused(file, file[..at] + slip + file[at + 2..])
    }
  }
}

const colon_is_missing = "a performer's name needs a colon after it, "
  + "and someone who knows no roles is written like \"performer Cy:\""

test "a performer's line with no colon is refused for that, whatever else it has" (seed: u64) {
  lines = Troupe.random(seed, 1, 4).file().lines().map(line => "{line}")
  for index, line in lines {
    if not line.starts_with("performer") { continue }
    (head, some(list)) = line.cut(':') else panic("the model writes a colon")
    for typed in [
      "{head} ({list})",
      "{head}{list}.",
      "{head}：{list}",
      "{head}\t{list}",
      "\u{a0}{head}",
    ] {
      file = (lines[..index] + [copy typed] + lines[index + 1..]).join("\n")
      expect refusal(file) == "{index + 1}: {colon_is_missing}"
    }
  }
}

test "a missing colon is reported before anything else in its line, except a misplaced #" {
  file = "role Mate\nrole First Mate\nperformer Ada: *Mate\nperformer"
  rest = each(" Bo first  mate", " Ada *Mate", " Ada", " Sam Viking", " Mate", " Swing #2", "")
  expect refusal(file + rest) == "4: {colon_is_missing}"
  expect refusal(file + "{rest} # learning").starts_with("4: a comment has to be a whole line")
}

test "a name may still end like a role" {
  file = "role King\nperformer Ada: *King\nperformer "
  name = each("Sam King:", "Sam King: King", "Sam Viking:", "King:", "King Sam:")
  expect parse(file + name).performers.name(1) == name.cut(':').0
}

// These are all of Unicode's ways to end a line.
const line_ends: List<Text> = [
  "\n",
  "\r\n",
  "\r",
  "\u{b}",
  "\u{c}",
  "\u{85}",
  "\u{2028}",
  "\u{2029}",
]

test "no line is lost, however the one before it ends" (seed: u64) {
  lines = Troupe.random(seed, 1, 6).file().lines().flat_map(line => ["# A note", "{line}"])
  for at in 1..lines.size {
    (above, below) = (lines[..at].join("\n"), lines[at..].join("\n"))
    for line_end in line_ends {
      expect_harmless_or_refused("{above}\n{below}", "{above}{line_end}{below}")
    }
  }
}

test "no part of a wrapped list is lost, even if names are numbered like songs" (seed: u64) {
  plain = Troupe.random(seed, 1, 6).with_learners(seed).file()
  file = plain.replace(" s", " #").replace(" r", " #").replace("*r", "*#")
  expect refusal(file) == "accepted"
  for at, byte in file.bytes {
    if byte is not ':' | ',' { continue }
    for wrap in ["\n", "\n   ", "\r\n\t", "\n\u{a0}"] {
      expect_harmless_or_refused(file, file[..at + 1] + wrap + file[at + 2..])
    }
  }
}

test "a note never changes the company, wherever it starts in a person's line" (seed: u64) {
  lines = Troupe.random(seed, 1, 4).with_learners(seed).file().lines().map(line => "{line}")
  for index, line in lines {
    if not line.starts_with("performer") and not line.starts_with("learner") { continue }
    others = (lines[..index] + lines[index + 1..]).join("\n")

    // The rest of the line becomes part of the note. One that begins with a digit is a name.
    for at in 0..=line.size {
      for note in [" # learning", "#learning", " # 3 more weeks", "## ", " # "] {
        (kept, rest) = (line[..at], line[at..])
        expect_harmless_or_refused("{others}\n{kept}", "{others}\n{kept}{note}{rest}")
      }
    }
  }
}

// The first and last digits, their neighbors, digits of other kinds, and what can come between.
const name_parts: List<Text> = ["#", "0", "9", "/", ";", "２", "٢", "a", " ", "\u{200b}"]

test "a name is refused for a # just when it's a performer's, and no digit follows" {
  name = unicode.trim("B{each(name_parts)}#{each(name_parts)}{each(name_parts)}")
  has_note = name.replace("#0", "0").replace("#9", "9").has('#')
  outcome = refusal("role Mate\nperformer {name}: *Mate")
  expect if has_note {
    outcome.starts_with("2: a comment has to be")
  } else {
    outcome == "accepted"
  }

  expect refusal("scene {name}\nrole {name}: {name}\nperformer Ada: *{name}") == "accepted"
}

test "a line that begins with # is refused just when a digit follows, and is otherwise a comment" {
  after = each(name_parts)
  line = "{each("", "  ", "\t", "\u{3000}")}#{after}{each(name_parts)}"
  file = "role Mate\nperformer Ada: *Mate\n"
  if after == "0" or after == "9" {
    expect refusal("{file}{line}").starts_with("3: a line can't begin with # and a digit")
    expect refusal("\u{feff}{line}\n{file}").starts_with("1: a line can't begin with # and a digit")
  } else {
    expect facts(parse("{file}{line}")) == facts(parse(file))
  }
}
